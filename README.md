# Wait at the Pauses
This program plays talking books to blind students over poor connections. A student loses the thread when the sound stalls in the middle of a word, so here it never does. The server finds the narrator's pauses, and lets a phrase play only once all of it has arrived. When delivery falls behind it stretches the pauses, and later it shortens them to catch up.

It has three commands. `serve` runs the server, over UDP. `listen` runs a *listener*, which plays a book to one student. `narrate` makes up a recording from a script, so that you can try the other two.

## Try it
Build the program, make up a book of 51 s, and serve it.

    stet build
    tmp/main narrate biology --script demo/biology.txt --into books
    STUDENTS=ann:demo-token-for-ann tmp/main serve --listen 127.0.0.1:7200 --books books

The server may warn that it has no saved data or backup yet. Leave it running, and listen from another terminal, in the same folder.

    TOKEN=demo-token-for-ann tmp/main listen biology --server 127.0.0.1:7200 > heard.wav

The sound is a WAV stream in real time, so to hear it live, pipe it to a player instead of a file. The made-up voice sings vowels, and not words. While it runs, type `g2 w` and Enter. It prints `page 2: The living cell, Inside the nucleus`, and goes on from there. Type `q` to quit, and the next run resumes at the phrase that you were hearing.

## For a student
### Commands
Type any number of these commands on a line, and then Enter. Their messages go to standard error. A line with anything else in it does nothing but list them.

| Command | What it does |
|-|-|
| `n`, `p` | Goes to the next heading, or the previous one. |
| `n1` to `n6`, `p1` to `p6` | Does the same, but heeds only headings of level 1 up to that level. |
| `g212` | Goes to page 212. |
| `b`, `b5` | Goes back one phrase, or five, up to `b999`. |
| `r` | Returns to the phrase that the latest `g` or `r` left. |
| `w` | Says where you are, as in `page 12: Cells, Membranes, Pores`. |
| `h` | Holds the book. The phrase that's playing finishes, and then there's silence. |
| `c` | Continues, as soon as the next phrase has arrived and its pause has passed. The hold's silence counts toward that pause. |
| `q` | Quits. |

`n`, `p`, `g`, `b` and `r` are called *moves*. A command counts from the last phrase that had begun when you entered it. A phrase begins when its first sample is written, which is about 0.4 s before you hear it, plus your player's own delay. So a command that you enter in that time counts from the new phrase.

Use `h` to pause, since pausing your player can put your place about 4 s ahead. During a hold, the listener goes on fetching sound and the other commands work as usual, but a move doesn't end it. The end of the book and a refusal from the server wait for `c`, and the end of the typed input counts as one.

### Keeping your place
The server keeps a *bookmark* for you in each book. The next run resumes there, unless you add either `--from-start` or `--page 212`.

Ctrl-C, SIGTERM, SIGHUP and closing your player keep your place too. Like `q`, each stops the sound at once, tries for 3 s to leave the bookmark, and warns you if it can't. The listener then ends by that signal, or with 1 if the player was closed. Only the server keeps your place, so stopping during a longer outage means hearing up to about 30 s again.

If you use two devices, the bookmark is the phrase that began last by the server's clock. Each listener follows that clock, and counts on through an outage. That can misjudge two phrases that begin within a link's delay of each other. And after a device has slept, or the server's clock has been put forward, the phrases that it begins before it next hears from the server can lose to ones read elsewhere meanwhile.

If the server restarts with a different recording, your listener plays the phrases that it was already cleared to play, says "the recording has changed" and exits with 1. The next run resumes at the bookmark's time in the new recording, which may be another place in the text. A run that starts after the change isn't told of it.

### On a poor connection
A narrow link makes a book longer, because the pauses grow while each phrase arrives. The sound alone takes 128 kbit/s. In one trial, the 51 s demo took 55 s on a link of 128 kbit/s, and 97 s on one of 64.

Only the server has the headings and pages. So during an outage `w` and the moves wait for it, and a move is followed by silence. `h` and `c` don't need it.

On a slow link, the listener lets sound wait only about a second in the link's queue, or a round trip if that's longer. At the start, or when a link slows, what it had already asked for has to come first. The server's status messages alone take 700 bytes a second. While they get through, the listener waits for a whole phrase without saying so, however long that takes.

### If messages stop appearing
Messages wait while standard error is blocked, as it is by Ctrl-S, and the book goes on. Once 100,000 are waiting, newer ones are dropped. A signal still ends the listener within 5 s, and loses any that are left. Where the system refuses to open standard error afresh, a blocked message does hold up the sound.

## For an operator
### Students
List the students in `STUDENTS`, as `name:token`, with commas between them. Give each a random token of at least 16 bytes. Nothing is encrypted, so anyone who can watch the network can read a token.

### Books
A book is `NAME.wav` in the folder of books, as 16-bit mono at 8 kHz. It may also have a `NAME.headings`, in which each line is a time in milliseconds, and then a heading or a print page from 1 to 99999. One to six `#` and a space give a heading's level, and any other title is level 1.

    20000 Inside the nucleus
    21000 @212
    25500 ## Membranes

Books are read at startup and kept in memory, at 58 MB for each hour. Loading one takes twice that. Every file that ends in `.wav` has to be a book, or the server won't start, while `.WAV` files and broken links to headings are passed over.

Check any recording that you bring. Any 200 ms in which no sample is beyond ±330 is taken for a pause, even if it's soft speech. Sound beyond the length in the WAV header is left out, and the "extensible" kind of header is refused.

A script for `narrate` has a paragraph, a heading with its `#` marks or a page on each line, and no times. demo/biology.txt is an example. Don't narrate a book twice at once, or while the server starts. Either can leave the wrong recording or headings, with no warning.

### Bookmarks
Bookmarks are saved in `data/`, or in the folder that `DATA` names. A crash or a SIGHUP of the server can lose the last second's changes to them, however far those went and even after a clean `q`. If the disk was failing, it can lose all since that began.

### Upgrading
Upgrade the server before the listeners. It still serves old listeners that don't date their phrases, though they can take a bookmark back. A server from before those dates can't serve newer listeners, or open newer bookmarks.

## What's proved
Stet's compiler proves these for every input. A proof says what a call does if it returns. Where part of a promise is only tested, it says so here.

A few terms come from the protocol. A *stream* is one listener's run through a book from some phrase. The listener sends *reports* of what it has and what it's playing. The server answers with packets of sound, and with *permits*, each of which *clears* a phrase to play and gives the pause before it.

### The sound
- **A phrase never stalls.** The server clears a phrase only if the listener has acknowledged all of that phrase's packets, and they had all been sent. The listener acknowledges just the packets before the first that it lacks, and plays a phrase to its end with no gap.
- **The listener doesn't end early.** It doesn't take the book as finished, or give up on a silent server, during a hold or while it has something that it can play. A refusal from the server can't end it during a hold, or as it arrives while there's something to play. That it goes on to play all of that, even after a changed recording, is only tested.
- **Only silence is taken for a pause.** Everything outside a recording's phrases is quiet. Every 200 ms of quiet between two sounds is found as a pause, nothing shorter is, and each phrase keeps 40 ms of the quiet on each side.
- **Pauses keep their minimum.** No permit's pause is under half of the narrator's, or under 120 ms, and the player waits it out before each phrase but its very first.
- **The student hears the narrator's samples, in order.** Each packet holds the recording's samples for its number. Every message reads back from its bytes as it was written. However such replies are lost, repeated or reordered, the listener plays only the book's own phrases, whole, and leaves none out and repeats none between moves.
- **The student is hurried only to make up lost time.** Lost time is just the extra waiting that the listener reported, plus what was added to pauses, less what was taken from them. Each new pause is stretched just when the listener has little left to play, by at most 1.5 s. It's shortened just when there's time to make up and the listener has sound to spare, by no more than that time. A permit never changes once it's given. The listener reports exactly what it has left and how much extra it waited, and a hold's silence is no part of that waiting.
- **A run never mixes two recordings.** Each stream is opened with a fingerprint of its book's samples. Whenever the listener leaves a stream, it names that fingerprint in asking for the next, and the server opens no stream of a book with another. Once it's told of a change, the listener sends no report until a stream opens again.
- **Serving doesn't use the disk, and playing doesn't print.** The code that answers requests never calls the disk or the store of bookmarks, and the code that plays and reads keys never writes to standard error. That the saving and printing beside them don't hold them up is only tested.

### The student's place
- **Nobody else can move it.** Only a report moves a bookmark, and it has to come from the address that opened its stream. It moves just the bookmark of that stream's student and book, to the phrase that it names. Opening a stream, or reporting on one, changes no other student's.
- **It follows the phrases that begin.** A listener names only the last phrase that it began, and takes it as bookmarked only once a report that named it has been answered. When it leaves a stream, it names that stream in asking for the next, and the server closes the old one as it opens the new.
- **Only a later phrase moves it.** The date in a listener's reports changes only as a phrase begins, and is then later than its last, and than its reckoning of the server's time. A dated phrase becomes the bookmark just if its date is later than the bookmark's. That two devices' dates put their phrases in the right order, and that dates survive a restart, is only tested.
- **The listener tries to leave it on stopping.** It does so once it has stopped playing, because the student stopped or the output failed. It's only tested that it notices each way of stopping, that a phrase counts as begun only once its own sound has been written, and that the attempt works.
- **Resuming leads back to it.** Opening a book looks up only the bookmark of the token's own student, which in an unchanged recording leads back to its phrase.

### Commands
These proofs begin when the listener takes a command, and go by the sound that it has written by then. That it takes every command that has come before it writes a phrase is only tested.

- **Each move counts once, in order.** The listener keeps its moves in the order that it was given them, and asks the server about the first that haven't been answered. The server gives each one's destination, from where the one before it led. The listener takes one answer for each move and ignores any repeat, so it ends up just where the moves lead. Once all are answered, it drops the phrases that were waiting and asks for that one, unless the student has stopped or all were refused. No phrase begins meanwhile.
- **Each move leads where it should.** A command starts from the phrase that's playing, until a move leads elsewhere. `n` and `p` go to the nearest heading that they heed, `g` to its page, `b` back by its count or to the start, and `r` to what the latest `g` or `r` left. No move leaves the book.
- **Headings and pages are in the right places.** A heading or a page is the phrase that's being spoken at its time, or else the next. A book refuses a page just when its number doesn't rise, or its time falls or comes after the last phrase. `w` finds the last page to have begun, and just the sections that hold the phrase, outermost first. Its wording, and which phrase it asks about, are only tested.
- **A refused move or a `w` keeps the student's place.** A refused move changes neither where the next command starts nor the phrase to return to, and drops no sound. Taking a `w`, asking about it and taking its answer change nothing that's played or bookmarked. That a mistyped line does nothing is only tested.
- **No phrase begins during a hold.** Once the listener is held, it plays the rest of its phrase and then only silence, and no reply or move ends the hold. That `h`, `c` and the end of the input reach it is only tested.
- **A hold keeps the student's place.** Beginning a hold changes nothing else, and ending one only restarts the wait for a silent server. Its silence drops no sound, and changes neither the phrase to bookmark, nor where commands start, nor where `r` leads. What's proved above of the samples, the bookmark and the moves covers holds too. That the book goes on afterward is only tested.

### The server's answers
- A report on a student's own stream is answered unless it's stale, can't be true or is over their quota. The answer has every lost packet that was asked for again, and then new packets in order, as many as the listener has room for, up to 8 in all. It also clears each phrase that has been acknowledged, up to 32 at a time.
- Replies go only to the request's sender, and someone else's stream gets the same reply as one that doesn't exist.
- Reading a datagram never panics, and nor does a stream's answering a report.

### Where the proofs stop
- They don't say that a book ever gets through. Nor do they say how far a pause is stretched or shortened, within the limits above.
- The server and the listener are proved apart, against the same terms, in src/fidelity.stet and src/wire_layout.stet. The listener's proofs suppose that replies arrive undamaged and come from one recording, which is what the fingerprint is for, and that a stream opens at the phrase that was asked for. The server's suppose that a listener marks each request for a new place or book as new, by a fresh *nonce*.
- They trust Stet's libraries for tokens, quotas and the store, and that different recordings have different fingerprints, which are 128 bits of a SHA-256.

## What's only tested
Tests cover the whole path from a recording to the student. What's heard is compared with the recording, and with a model of the student's commands, holds and resumes. That's done over simulated links that lose, repeat, reorder and throttle datagrams, while the server restarts and the listener changes its address. The program is also tried with 200 students on real sockets.

These have tests, and no proofs:
- The server takes an honest listener's reports and sends every reply, and each lost packet is asked for in the end. Damaged datagrams are dropped.
- The listener keeps up with a link whose delay changes, and doesn't fill a slow one's queue.
- WAV files, headings files and scripts are read rightly, and a book is replaced safely.
- The listener reads typed lines and `--page`, writes its sound in real time, and prints messages in the order typed.
- The listener goes on fetching during a hold, and gives up on a silent server only after two minutes.
- Every way of stopping leaves the bookmark, or warns, and a signal ends a listener whose player has stopped reading.
- A slow disk, a stopped terminal and a full or closed pipe for messages don't stop the book, and a paused player doesn't change what a command counts from.
- A change to any sample is noticed and the student is told, while new headings alone don't stop the book.
- A bookmark that has moved is found again, even through crashes and disk faults, and a late report from an earlier stream can't move it. It's proved only that a save changes no other bookmark, and drops no newer change.
- The replies to one student are the same wherever another's place is.
- Bad tokens are refused, and the quotas hold.

## What's checked at run time
A new stream's random id is checked against those in use, and indexes and arithmetic that aren't proved safe are checked too. If one fails during a request, the server drops just that request. If one fails in the listener, as impossible numbers from a faulty server can make it, the listener stops.

## For a programmer
`stet prove` checks the proofs, and `stet test --scripts` runs the tests. The scripts need Python, and the one for a slow disk is skipped without strace. slow/slow_disk.sh is its long run, which that command leaves out.

AGENTS.md is a guide to the code, NOTES.md has the program's finer rules, and PROTOCOL.md says how to write another listener.
