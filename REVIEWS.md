# Reviews
Bugs 1, 2, 4, 5 and 7 have been fixed since. The owner chose to leave the rest, so README.md and NOTES.md give them as limits.

## 2027-01-08, of 0d27418
I found three bugs in the built program. Unless it says otherwise, each example uses the book of the ticket for `h` and `c`: 30 phrases from 0, each 2 s of sound after 0.5 s of silence, with headings at phrases 2, 5, 10, 15, 20 and 25.

### Bugs, worst first
1. **A listener that was left on hold takes the bookmark back from another device.**
   - **Input:** Type `h` during phrase 3, and leave that listener running. Start a second with the same token, listen to phrase 12, and type `q`. The bookmark is now at 12. Restart the server with the same book. Two seconds later, quit the held listener and start a new one.
   - **Right answer:** It resumes at 12, the last phrase to begin on either device, by rules 6, 8 and 12 in NOTES.md. It does so if there's no restart.
   - **What it did:** It resumed at 3, and nothing gave a warning. The same happens with no restart if the held listener's port changes, as a router can make it. All that was read since the `h` is lost.
2. **A command typed in a pause can count from the phrase that hasn't begun, so `n` skips a section.**
   - **Input:** In the pause after phrase 4, type `n` 70 ms before the first sample of phrase 5 is written.
   - **Right answer:** 4, 5, 6 and so on, as when it's typed 150 ms before. NOTES.md has each command start from "the last phrase that had begun when it was typed", and the next heading after 4 is 5 (rule 9).
   - **What it did:** It played 4, 5, 10. At the same moment, `b` gave 4, 5, 4 and not 4, 3, and `w` printed `page 11: Cells, Membranes` and not `page 11: Cells`.
   - The ticket for `h` asked that runs without one stay as they were, so this is older than it. Question 1 below makes it easier to hit.
3. **Of two `narrate`s of one book at once, one can report success and leave the other's recording.**
   - **Input:** With a book `b` in `books`, start `narrate b --script A --into books` and the same with script B together. A is `@7`, `# Cells` and `They are small.`, and B is `@99`, `# Walls` and `They are thin.`
   - **Right answer:** If just one exits with 0, the book is that one's, with its headings.
   - **What it did:** In 12 of 500 tries, just one exited with 0, and the recording was that of the one that failed. Six of those had no headings file. In 29 more, both failed and left no headings file.

### For the owner to decide
These may be deliberate, and most are documented, but each could hurt a student. I saw them all.
1. **Should commands go by what's heard?** Sound is written up to 0.3 s ahead. With a player that starts at once, `n` typed 0.3 s into the half-second silence after phrase 4 gave 4, 5, 10, and `h` there held only after phrase 5. That's much of a short pause, which is when a student is likely to type.
2. **Should `c` cut a long pause short?** This is NOTES.md's open question. With pauses of 10 s, the next phrase began 7.7 s after `c`, where the ticket says "straight away".
3. **Should the listener say when no sound is getting through?** On a link that drops datagrams over 1,000 bytes, it was still silent after 200 s, with no message, since the small replies keep coming. A recording that opens with ten minutes of unbroken sound gave 117 s of silence on a good link.
4. **Is 3 s enough to leave the bookmark on a slow link?** With a round trip of 1.6 s, I stopped the server in phrase 4, started it in phrase 6 and typed `q`. The server could be reached for all 3 s, as rule 8 asks, but the listener warned and the bookmark stayed at 3.
5. **Should a clean `q` mean that the place is saved?** I typed `g14`, and `q` as phrase 18 began, and then killed the server. There was no warning, and the bookmark was back at 3. After a move, the second that a crash can lose may be any distance in the book.
6. **Should a wrong page number silence the buffer?** `g13` during an outage gave silence until the link came back 20 s later, though the next phrases had arrived.
7. **Should a new run be told of a new edition?** I quit in phrase 4, and served an edition without the first three phrases. The next run began at the old phrase 7, with no message.
8. **Should `w` escape direction marks?** A right-to-left mark in a Persian title came out as `\xe2\x80\x8f`, in the line that a screen reader speaks.
9. **Should the server refuse a broken link to a book's headings?** It starts, and says nothing.

### What else I tried, and found right
- The ticket's eight cases in real time, with small variations. Holds through a changed recording, one put back, a withdrawn token, a paused player and 130 s of suspension, and the two minutes after `c`.
- About 130 holds with random lines of up to 450 moves, against a model of my own. The links lost up to 30% of datagrams and repeated, reordered and throttled them, among outages, new ports and killed servers. Every destination, sample and final bookmark was right.
- 20,000 altered requests with good checksums, while another student heard the whole book. Ten listeners with one token.
- Typed lines with CR, NUL or bad UTF-8, closed standard input and error, and `nohup`.
- Scripts and headings with a byte-order mark, CRLF or titles that look like marks. A WAV file that's cut short, one linked from outside the folder and the listener's own output are each refused as a book.
- A book of 73.6 hours, with 99,999 pages and as many headings. It loaded in 15 s and 8.5 GB, and moves near its end were right.

I didn't try a hold past the 74 hours that the WAV header gives, a failing disk, or a change of the listener's own IP address.

## 2027-01-08, a second review, of 2a4d4ff
The code is the same as above, so bugs 1 to 3 are still open. I looked elsewhere, and found six more bugs in the built program, and another way into bug 1. The numbers go on from those above, and the book is the same unless it says otherwise.

**Bug 1 needs no restart or new port.** Hold one listener in phrase 3, read to 12 on a second and quit that one. Then type `g14` on the first, and no `c`. The bookmark went from 12 back to 3, though no phrase had begun.

### Bugs, worst first
4. **On a slow link that queues datagrams, the listener jams its own connection, and there are minutes of silence.**
   - **Input:** Play 600 such phrases, with a heading at every tenth, through a relay that sends 4,000 bytes a second toward the listener. It adds 150 ms each way, counts 28 bytes of headers for each datagram, and drops only what its queue can't hold. After seven minutes, type `w` and `n` in a phrase, and `q` in the next.
   - **Right answer:** A phrase about every 10 s, which is what the link carries, and commands about as prompt whatever the size of the queue. The spec is to absorb a poor connection's delays, and PROTOCOL.md has a listener ask "no faster than the link delivers".
   - **What it did:** The table has two or three runs for each size. With no limit on the queue, 500 ms each way and the link slowing to that speed after 5 s, one silence lasted 213 s. The tests' simulated link queues only a second's worth.

     | Queue | Longest silence | Wait for `w` | From `n` to its phrase | Warning at `q` |
     |-|-|-|-|-|
     | 8 KB | 25 to 30 s, at the `n` | 3 to 4 s | 27 to 31 s | none |
     | 64 KB | 93 to 110 s | 24 to 25 s | 49 s | "may have missed", though it hadn't |
     | 256 KB | 68 s | 36 s | 70 s | the same |
5. **A disk that fails slowly stops the book.**
   - **Input:** While a student listens to 100 such phrases on a good link, make each of the server's syncs fail after 30 s, as a dying disk can. I used `strace -f -p PID -e inject=fsync,fdatasync:error=EIO:delay_enter=30000000`, for 190 s.
   - **Right answer:** Every pause is 0.5 s. NOTES.md says "A failing disk doesn't stop the book", and that held when the syncs failed at once.
   - **What it did:** The student heard silences of 59, 23 and 23 s. After the first half minute, only 1 of 53 new requests to open the book was answered within a second. When each sync succeeded after 30 s, there was a silence of 64 s.
6. **A server that starts during a `narrate` can serve the old recording with the new one's headings and pages.**
   - **Input:** Book `b` is ten hours of such phrases, with the headings `500 Old first` and `500 @1`. Start the server, and 0.2 s later run `narrate b` on the script `@99`, `# Walls`, `They are thin.`
   - **Right answer:** It serves the old book or the new one, or refuses to start. NOTES.md gives a recording only its own headings, or none.
   - **What it did:** It served the old 14,400 phrases, and `w` gave `page 99: Walls`. Neither command complained. That happened at all nine delays that I tried from 0.14 to 0.30 s.
7. **A message that can't be printed yet stalls the sound in the middle of a phrase.**
   - **Input:** With the keys and standard error on a terminal, press Ctrl-S during phrase 3, as someone taking notes might by habit. Type `w`, and press Ctrl-Q 10 s later.
   - **Right answer:** The phrase plays to its end. Rule 1 is "I never hear a phrase stall", and the ticket for `w` says that it "never affects the sound".
   - **What it did:** The sound stopped 0.56 s into the phrase, for 9.9 s, and then went on from there. A mistyped line stopped it too when standard error was a full pipe, and SIGTERM then took 6.2 s to end the listener.
8. **A space at the end of a headings line changes an untitled heading's level.**
   - **Input:** Replace `13000 ## Membranes` with `13000 ##`, once with a space after it and once without. Type `n1 w` during phrase 3.
   - **Right answer:** The same both times, since NOTES.md says that spaces at a line's end don't count. An editor may well strip them.
   - **What it did:** With the space, it went to phrase 20 and printed `page 15: Tissues`. Without it, it went to phrase 5 and printed `page 11: ##`.
9. **A command typed just before a signal may get no answer.**
   - **Input:** On a good link, type `w`, and send SIGINT 50 ms later.
   - **Right answer:** It prints the place. NOTES.md says that commands before a stop are still answered.
   - **What it did:** It printed nothing in 2 of 5 tries, and in 4 of 5 with a gap of 20 ms. With 250 ms it always answered.

### For the owner to decide
I saw each of these, and each may be deliberate.

10. **Should a move wait out a long pause?** The longest pauses are likely to come before headings. With 60 s of silence before one, `n` gave a minute of silence, which sounds just like an outage.
11. **Should the server warn of a recording that's too soft?** Of three 2 s tones that peak at 1,000, 320 and 1,000, the second was taken for a pause and never played, with no message. That's the ±330 in NOTES.md, so a soft aside in a quiet recording would be lost too.
12. **Should it warn of sound beyond the length in a WAV's header?** A recorder that's interrupted can leave such a file. With a header for 25 s and no headings, the book had 10 of its 30 phrases, and nothing was said.
13. **Should one stray file keep every book off the air?** The server wouldn't start with a `._b.wav` beside `b.wav`, as a Mac leaves on a memory stick. But it passes over `b.WAV` without a word.
14. **Should it take the "extensible" kind of WAV header?** Such a file of 16-bit mono PCM at 8 kHz is refused with "it isn't 16-bit mono PCM at 8,000 samples a second", which sends the operator the wrong way.
15. **Should the server save when its terminal closes?** SIGHUP just after a move from 12 to 20 left the bookmark at 12, as a crash would. SIGINT saved it.

### What else I tried, and found right
- Links with 50% loss, 1.5 s of jitter, a round trip of 3 s, and stalls of up to 45 s that then deliver all they held. The pauses kept their minimum, and each final bookmark was right.
- A full disk, a limit on file size, and writes or syncs that fail at once. The book went on, and the bookmark was saved once the disk recovered.
- Each file of the store cut short, emptied, altered or removed, and its folder linked, replaced while in use or given to a second server. The server kept the bookmark, or said what was wrong.
- 4,000 students' bookmarks through a restart, 100 bursts of 20 reports that arrive together, 350,000 bad tokens while a student listened, and datagrams of 0 to 65,507 bytes.
- A real terminal with Ctrl-C, Ctrl-D and arrow keys. IPv6 and host names, odd values of `--page` and `STUDENTS`, odd names for books, and WAV files with extra chunks.

I too didn't try a hold past 74 hours, or a change of the listener's own IP address. The issue left out the check of what README.md calls proved.
