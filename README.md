# Wait at the Pauses
A UDP talking-book server for poor connections. It finds the narrator's pauses, and lets a phrase play only once all of it has arrived. When delivery falls behind it stretches the pauses, and later it shortens them to catch up, so the sound never stalls in a word.

The same program makes up recordings, and has a listener. PROTOCOL.md says how to write another.

## Running it
Make up a book, and serve it. Give each real student a random token of at least 16 bytes.

    stet build
    tmp/main narrate biology --script demo/biology.txt --into books
    STUDENTS=ann:demo-token-for-ann tmp/main serve --listen 127.0.0.1:7200 --books books

Listen from another terminal. The sound is a WAV stream in real time, so to hear it live, pipe it to a player.

    TOKEN=demo-token-for-ann tmp/main listen biology --server 127.0.0.1:7200 > heard.wav

Type any number of these commands on a line, and then Enter. Their messages go to standard error, and a line with anything else in it just lists them.

| Command | What it does |
|-|-|
| `n`, `p` | Goes to the next heading, or the previous one. |
| `n1` to `n6`, `p1` to `p6` | The same, but heeds only headings of level 1 up to that level. |
| `g212` | Goes to page 212. |
| `b`, `b5` | Goes back one phrase, or five, up to `b999`. |
| `r` | Returns to the phrase that the latest `g` or `r` left. |
| `w` | Says where you are, as in `page 12: Cells, Membranes, Pores`. |
| `h` | Holds the book. The phrase that's playing finishes, and then there's silence. |
| `c` | Continues, as soon as the next phrase has arrived and its pause has passed. The hold's silence counts toward that pause. |
| `q` | Quits. |

During a hold, the buffer goes on filling and the other commands work as usual, but a move doesn't end it. The end of the book and a refusal from the server wait for `c`, and the end of the typed input counts as one.

The next run resumes at your last phrase, unless you add either `--from-start` or `--page 212`.

Ctrl-C, SIGTERM, SIGHUP and closing your player keep your place too. Like `q`, each stops the sound at once, tries for 3 s to leave the bookmark, and warns you if it can't. The listener then ends by that signal, or with 1 if the player was closed.

- **A book** is `NAME.wav` (16-bit mono at 8 kHz), and optionally `NAME.headings`. Each line there is a time in milliseconds, and then a heading, as in `20000 Inside the nucleus`, or a print page from 1 to 99999, as in `21000 @212`. One to six `#` and a space give a heading's level, as in `25500 ## Membranes`, and any other title is level 1.
- **A script** has a paragraph, a heading with its `#` marks or a page on each line, and no times. The made-up voice sings vowels, and not words.
- **Only the server has the headings and pages,** so during an outage `w` and the moves wait for it, and a move is followed by silence. `h` and `c` don't need it.
- **On a slow link,** the listener lets packets wait only about a second in the link's queue, or a round trip if that's longer. At the start, or when a link slows, what it had already asked for has to come first. The server's statuses alone take 700 bytes a second. While they get through, the listener waits for a whole phrase without saying so, however long that takes.
- **Books are read at startup** and kept in memory, at 58 MB for each hour. Loading one takes twice that.
- **Don't narrate a book twice at once, or while the server starts.** Either can leave the wrong recording or headings, with no warning.
- **Check a recording that you bring.** Any 200 ms within ±330 is taken for a pause, even if it's soft speech, and sound beyond the length in the WAV header is left out. The "extensible" kind of header is refused. Every file that ends in `.wav` has to be a book, while `.WAV` files and broken links to headings are passed over.
- **Bookmarks** are saved in `data/`, or the folder in `DATA`. `STUDENTS` takes more students after commas. A crash or a SIGHUP of the server can lose the last second's moves, however far they went and even after a clean `q`, or all since the disk began to fail.
- **Only the server keeps your place,** so stopping during a longer outage means hearing up to about 30 s again.
- **On two devices,** the bookmark is the phrase that began last by the server's clock, which each listener follows, and counts on through an outage. That can misjudge two phrases that begin within a link's delay of each other. And after a device has slept, or the server's clock has been put forward, the phrases that it begins before it next hears from the server can lose to ones read elsewhere meanwhile.
- **Upgrade the server before the listeners.** It still serves those that don't date their phrases, though they can take a bookmark back. A server from before dates can't serve newer listeners, or open newer bookmarks.
- **A phrase begins when its first sample is written,** which is about 0.4 s before you hear it, plus your player's own delay. A command that you enter in that time counts from the new phrase.
- **Messages wait while standard error is blocked,** as by Ctrl-S, and the book goes on. Once 100,000 are waiting, newer ones are dropped. A signal still ends the listener within 5 s, and loses any that are left. Where the system refuses to open standard error afresh, a blocked message still holds up the sound.
- **Use `h` to pause.** Pausing your player can put the bookmark about 4 s ahead.
- **If a restart changes the recording,** the listener plays the phrases that were cleared, says "the recording has changed" and exits with 1. The next run resumes at the bookmark's time in the new recording, which may be another place in the text. A run that starts after the change isn't told of it.
- **Nothing is encrypted,** so anyone who can watch the network can read a token.

## What's proved
Each numbered item names a rule from NOTES.md, and then says which part of it is proved. A proof says what a call does if it returns.

A *stream* is one listener's run through a book from some phrase. The listener sends *reports* of what it has and what it's playing. The server answers with packets, and with *permits*, each of which clears a phrase to play and gives its pause.

1. **No stalls.** The server clears a phrase only if the listener has acknowledged all of that phrase's packets, and they had all been sent. The listener acknowledges just the packets before the first that it lacks, and plays a phrase to its end with no gap. It doesn't take the book as finished, or give up on a silent server, during a hold or while it has something that it can play. A waiting move holds back the phrases that haven't begun. A refusal can't end it during a hold, or as it arrives while there's something to play. That it goes on to play all of that, even after a changed recording, is only tested.
2. **Only silence changes.** Everything outside a recording's phrases is quiet. Every 200 ms of quiet between two sounds is found as a pause, nothing shorter is, and each phrase keeps its 40 ms margins.
3. **Pauses keep their minimum.** No permit's pause is under half of the narrator's, or under 120 ms, and the player waits it out before each phrase but its very first.
4. **The narrator's samples, in order.** Each packet holds the recording's samples for its number. Every message reads back from its bytes as it was written. However such replies are lost, repeated or reordered, the listener plays only the book's own phrases, whole, and leaves none out and repeats none between moves.
5. **Hurried only for lost time.** Lost time is just the extra waiting that the listener reported, plus what was added to pauses, less what was taken from them. Each new pause is stretched just when the buffer is low, by at most 1.5 s, and shortened just when there's time to make up and the buffer can spare it, by no more than that time. A permit never changes once it's given. The listener reports its buffer and its extra waiting exactly, and a hold's silence is no part of that waiting.
6. **My place is mine.** Only a report moves a bookmark. It has to come from the address that opened its stream, and it moves just the bookmark of that stream's student and book, to the phrase that it names, as rule 13 allows. A listener names only the last phrase that it began, and takes it as bookmarked only once a report that named it has been answered. Opening a book looks up only the token's own student's bookmark, which in an unchanged recording leads back to its phrase. Opening a stream, or reporting on one, changes no other student's. When the listener leaves a stream, it names it in asking for the next, and the server closes it as it opens that one.
7. **One recording.** Each stream is opened with the fingerprint of its book's samples. Whenever the listener leaves a stream, it names that fingerprint in asking for the next, and the server opens no stream of a book with another. Once it's told of a change, the listener sends no report until a stream opens again.
8. **However I stop.** Once the listener has stopped playing, because the student stopped or the output failed, it tries to leave the bookmark. It's only tested that it notices each way of stopping, that a phrase counts as begun only once its own sound has been written, and that the attempt works.
9. **Each move once, in order.** The listener keeps its moves in the order that it was given them, and asks about the first that haven't been answered. The server gives each one's destination, from where the one before it led. The listener takes one answer for each move and ignores any repeat, so it ends up just where the moves lead. Once all are answered, it drops its buffer and asks for that phrase, unless the student has stopped or all were refused. No phrase begins meanwhile.
10. **Refusals and `w` keep my place.** A refused move changes neither where the next command starts nor the phrase to return to, and drops nothing that's buffered. Taking a `w`, asking about it and taking its answer change nothing that's played or bookmarked. That a mistyped line does nothing is only tested.
11. **No phrase begins during a hold.** Once the listener is held, it plays the rest of its phrase and then only silence, and no reply or move ends the hold. That `h`, `c` and the end of the input reach it, and in time, is only tested.
12. **A hold keeps my place.** Beginning or ending a hold changes nothing else. Its silence drops nothing that's buffered, and changes neither the phrase to bookmark, nor where commands start, nor where `r` leads. What's proved under 4, 6 and 9 covers holds too. That the book goes on afterward is only tested.
13. **Only a new phrase moves the bookmark.** The date in a listener's reports changes only as a phrase begins, and is then later than its last, and than its reckoning of the server's time. A dated phrase becomes the bookmark just if its date is later than the bookmark's. That two devices' dates put their phrases in the right order, and that dates survive a restart, is only tested.
14. **Commands count from the last phrase.** That's proved from when the listener takes a command, as it says below. That it takes all that have come before a phrase is written is only tested.
15. **Nothing else holds up the sound.** The code that answers requests never calls the disk or the store, and the code that plays and reads keys never writes to standard error. That the saving and printing beside them don't hold them up is only tested.

These are proved too:
- A report on a student's own stream is answered unless it's stale, can't be true or is over their quota. The answer has every repair that was asked for, and then new packets in order, as many as the listener has room for, up to 8 in all. It also clears each phrase that has been acknowledged, up to 32 at a time.
- Replies go only to the request's sender, and someone else's stream gets the same reply as one that doesn't exist.
- A command starts from the phrase that's playing, until a move leads elsewhere. `n` and `p` go to the nearest heading that they heed, `g` to its page, `b` back by its count or to the start, and `r` to what the latest `g` or `r` left. No move leaves the book.
- A heading or a page is the phrase that's being spoken at its time, or else the next. A book refuses a page just when its number doesn't rise, or its time falls or comes after the last phrase.
- `w` finds the last page to have begun, and just the sections that hold the phrase, outermost first. Its wording, and which phrase it asks about, are only tested.
- Reading a datagram never panics, and nor does a stream's answering a report.

### Where the proofs stop
- They begin when the listener takes a command, and go by the sound that it has written by then (rules 9, 11 and 14).
- The server and the listener are proved apart, against the same terms, in src/fidelity.stet and src/wire_layout.stet. The listener's proofs suppose that replies arrive undamaged and come from one recording, which is what rule 7 is for, and that a stream opens at the phrase that was asked for. The server's suppose that a listener uses a new nonce for each new place or book.
- They don't say that a book ever gets through. Nor do they say how far a pause is stretched or shortened, within the limits above.
- They trust Stet's libraries for tokens, quotas and the store, and that different recordings have different fingerprints, which are 128 bits of a SHA-256.

## What's only tested
- The whole path. What a student hears is compared with the recording, and with a model of their commands, holds and resumes, over simulated links that lose, repeat, reorder and throttle datagrams while the server restarts and the listener changes its address. It's also tried with 200 students on real sockets.
- That the server takes an honest listener's reports, that each lost packet is asked for in the end, and that the listener's window keeps up with a link whose delay changes, and doesn't fill a slow one's queue.
- That damaged datagrams are dropped, the reading and replacing of WAV and headings files, and the reading of scripts.
- Reading typed lines and `--page`, and that messages come in the order typed.
- The loops around the sockets: that the server sends every reply, and the `listen` command's keys, clock and output.
- That the buffer fills during a hold, and that the two minutes for a silent server start afresh at `c`.
- That every way of stopping leaves the bookmark, or warns, and that a signal ends a listener whose player has stopped reading.
- A slow disk, a stopped terminal, a full pipe and a paused player, by scripts that need Python, and strace for the disk. slow/slow_disk.sh is the long run, which the gate leaves out.
- That a change to any sample is noticed, that the student is told, and that new headings alone don't stop the book.
- That a bookmark which has moved is found again, even through crashes and disk faults, and that a late report from an earlier stream can't move it. It's proved only that a save changes no other bookmark, and drops no newer move.
- That the replies to one student are the same wherever another's place is.
- Refusing bad tokens, and the quotas.

## What's checked at run time
A new stream's random id is checked against those in use, and indexes and arithmetic that aren't proved safe are checked too. If one fails during a request, the server drops just that request. If one fails in the listener, as impossible numbers from a faulty server can make it, the listener stops.
