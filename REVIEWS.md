# Reviews

## 2027-01-08, of 0d27418
I found three bugs in the built program. Unless it says otherwise, each example uses the book of the ticket for `h` and `c`: 30 phrases from 0, each 2 s of sound after 0.5 s of silence, with headings at phrases 2, 5, 10, 15, 20 and 25.

### Bugs, worst first
1. **A listener that was left on hold takes the bookmark back from another device.**
   - **Input:** Type `h` during phrase 3, and leave that listener running. Start a second with the same token, listen to phrase 12, and type `q`. The bookmark is now at 12. Restart the server with the same book. Two seconds later, quit the held listener and start a new one.
   - **Right answer:** It resumes at 12, the last phrase to begin on either device, by rules 6, 8 and 12 in NOTES.md. It does so if there's no restart.
   - **What it did:** It resumed at 3, and nothing gave a warning. The same happens with no restart if the held listener's port changes, as a router can make it. All that was read since the `h` is lost.
2. **A command typed in a pause can count from the phrase that hasn't begun, so `n` skips a section.**
   - **Input:** In the pause after phrase 4, type `n` 70 ms before the first sample of phrase 5 is written.
   - **Right answer:** 4, 5, 6 and so on, as when it's typed 150 ms before. NOTES.md has each command start from "the last phrase that had begun when it was typed", and the next heading after 4 is 5 (rule 9).
   - **What it did:** It played 4, 5, 10. At the same moment, `b` gave 4, 5, 4 and not 4, 3, and `w` printed `page 11: Cells, Membranes` and not `page 11: Cells`.
   - The ticket for `h` asked that runs without one stay as they were, so this is older than it. Question 1 below makes it easier to hit.
3. **Of two `narrate`s of one book at once, one can report success and leave the other's recording.**
   - **Input:** With a book `b` in `books`, start `narrate b --script A --into books` and the same with script B together. A is `@7`, `# Cells` and `They are small.`, and B is `@99`, `# Walls` and `They are thin.`
   - **Right answer:** If just one exits with 0, the book is that one's, with its headings.
   - **What it did:** In 12 of 500 tries, just one exited with 0, and the recording was that of the one that failed. Six of those had no headings file. In 29 more, both failed and left no headings file.

### For the owner to decide
These may be deliberate, and most are documented, but each could hurt a student. I saw them all.
1. **Should commands go by what's heard?** Sound is written up to 0.3 s ahead. With a player that starts at once, `n` typed 0.3 s into the half-second silence after phrase 4 gave 4, 5, 10, and `h` there held only after phrase 5. That's much of a short pause, which is when a student is likely to type.
2. **Should `c` cut a long pause short?** This is NOTES.md's open question. With pauses of 10 s, the next phrase began 7.7 s after `c`, where the ticket says "straight away".
3. **Should the listener say when no sound is getting through?** On a link that drops datagrams over 1,000 bytes, it was still silent after 200 s, with no message, since the small replies keep coming. A recording that opens with ten minutes of unbroken sound gave 117 s of silence on a good link.
4. **Is 3 s enough to leave the bookmark on a slow link?** With a round trip of 1.6 s, I stopped the server in phrase 4, started it in phrase 6 and typed `q`. The server could be reached for all 3 s, as rule 8 asks, but the listener warned and the bookmark stayed at 3.
5. **Should a clean `q` mean that the place is saved?** I typed `g14`, and `q` as phrase 18 began, and then killed the server. There was no warning, and the bookmark was back at 3. After a move, the second that a crash can lose may be any distance in the book.
6. **Should a wrong page number silence the buffer?** `g13` during an outage gave silence until the link came back 20 s later, though the next phrases had arrived.
7. **Should a new run be told of a new edition?** I quit in phrase 4, and served an edition without the first three phrases. The next run began at the old phrase 7, with no message.
8. **Should `w` escape direction marks?** A right-to-left mark in a Persian title came out as `\xe2\x80\x8f`, in the line that a screen reader speaks.
9. **Should the server refuse a broken link to a book's headings?** It starts, and says nothing.

### What else I tried, and found right
- The ticket's eight cases in real time, with small variations. Holds through a changed recording, one put back, a withdrawn token, a paused player and 130 s of suspension, and the two minutes after `c`.
- About 130 holds with random lines of up to 450 moves, against a model of my own. The links lost up to 30% of datagrams and repeated, reordered and throttled them, among outages, new ports and killed servers. Every destination, sample and final bookmark was right.
- 20,000 altered requests with good checksums, while another student heard the whole book. Ten listeners with one token.
- Typed lines with CR, NUL or bad UTF-8, closed standard input and error, and `nohup`.
- Scripts and headings with a byte-order mark, CRLF or titles that look like marks. A WAV file that's cut short, one linked from outside the folder and the listener's own output are each refused as a book.
- A book of 73.6 hours, with 99,999 pages and as many headings. It loaded in 15 s and 8.5 GB, and moves near its end were right.

I didn't try a hold past the 74 hours that the WAV header gives, a failing disk, or a change of the listener's own IP address.
