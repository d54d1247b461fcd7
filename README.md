# Wait at the Pauses
A UDP talking-book server for poor connections. It finds the narrator's pauses, and lets a phrase play only once all of it has arrived. When delivery falls behind it stretches the pauses, and later it shortens them to catch up, so the sound never stalls in a word.

The same program makes up recordings, and has a listener. PROTOCOL.md says how to write another.

## Running it
Make up a book, and serve it. Give each real student a random token of at least 16 bytes.

    stet build
    tmp/main narrate biology --script demo/biology.txt --into books
    STUDENTS=ann:demo-token-for-ann tmp/main serve --listen 127.0.0.1:7200 --books books

Listen from another terminal. The sound is a WAV stream in real time, so to hear it live, pipe it to a player.

    TOKEN=demo-token-for-ann tmp/main listen biology --server 127.0.0.1:7200 > heard.wav

Type `n` for the next heading, `p` for the previous one or `q` to quit, and then Enter. The next run resumes at your last phrase, unless you add `--from-start`.

- **A book** is `NAME.wav` (16-bit mono at 8 kHz), and optionally `NAME.headings`, with a line such as `20000 Inside the nucleus` for each heading, in milliseconds. The made-up voice sings vowels, and not words.
- **Books are read at startup** and kept in memory, at 58 MB for each hour. Loading one takes twice that.
- **Bookmarks** are saved in `data/`, or the folder in `DATA`. `STUDENTS` takes more students after commas.
- **Nothing is encrypted,** so anyone who can watch the network can read a token.

## What's proved
- The server's answer to a report clears a phrase only if that report acknowledges all of its packets, and they had all been sent. Phrases are cleared in order, and an answer holds back none that's acknowledged unless it already has 32.
- Everything in a recording outside its phrases is quiet, and each pause between phrases is the gap that the narrator left.
- No permit's pause is under half of the narrator's, or under 120 ms.
- Given the buffer and the time lost, a pause is stretched just when the buffer is low, and by at most 1.5 s. It's shortened only when the buffer can spare it, and by no more than the time lost.
- Each packet in an answer holds the recording's own samples for its number. New packets come in order, and an answer has every repair that its report asked for.
- The listener's player plays the phrases that it's given in order, sample for sample, and waits out each pause between them.
- A skip of one heading goes to the nearest one on that side, and a bookmark in an unchanged recording leads back to its own phrase.

## What's only tested
- That every long quiet stretch is found, which reports are answered, and the tallies of the buffer and the time lost.
- The bytes of datagrams and files, and the listener's putting packets together and asking for repairs.
- The whole path. What a student hears is compared with the recording, over simulated links that lose, repeat, reorder and throttle datagrams, and with 200 students on real sockets.
- Sign-in, quotas, and saving bookmarks through crashes and disk faults.

Indexes and arithmetic that aren't proved safe are checked at run time.
