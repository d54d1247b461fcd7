# Notes

## Open questions
There are none.

## Rules that must always hold
1. **I never hear a phrase stall.** It's cleared to play only when I've acknowledged all of its packets.
2. **Only silence is lengthened or shortened.** No sound in the recording is ever treated as a pause.
3. **No pause falls below its minimum,** however far behind I am.
4. **I hear the narrator's own samples, in order,** with none changed, left out or repeated.
5. **I'm hurried only to make up time that was lost.**
6. **I come back to the phrase that I was last hearing,** and nobody else can move my place.
7. **In one run of the listener, all that I hear comes from one recording.**
8. **However I stop, I come back to the last phrase that began,** if the server can be reached within 3 s with the same recording. That covers `q`, Ctrl-C, SIGTERM, SIGHUP and closing my player. After a restart of the server, three round trips have to fit in that time.
9. **Each move counts once, in the order typed,** and leads to just the phrase that the rules give, however datagrams are lost, repeated or reordered.
10. **A refused move, a mistyped line or a `w` never loses my place.** I hear every phrase, once each, and my bookmark follows only what I hear.
11. **While I hold the book, no phrase begins.**
12. **A hold never loses my place,** however long it lasts and whatever the link does meanwhile.
13. **Only a phrase that begins moves my bookmark,** so a listener that begins nothing new never undoes what I've read on another device.
14. **A command counts from the last phrase that had begun when I typed it,** or from where my earlier moves led.
15. **Neither a waiting message nor the server's disk ever holds up the sound.**

## Other rules that a user would notice
- A pause is at least 200 ms in which no sample is beyond ±330. The phrase on each side keeps 40 ms of it, and pauses are measured without those.
- A pause's minimum is half the narrator's, and at least 120 ms. It has no maximum.
- A pause's room noise isn't sent, so it plays as pure silence. The quiet after the last phrase isn't played, and a listener's very first phrase doesn't wait for its pause.
- Pauses stretch while the listener has under 6 s to play, or early in a stream, under half of what has come. They shorten only while it has over 10 s.
- A pause also lasts for as long as the next phrase takes to arrive. That time is made up later too.
- A move, a resume or a restart of the server forgets any time that hadn't been made up.
- Before any phrase has begun, a command starts from the phrase that the run opens at.
- A move finishes the phrase that's playing, and drops what's buffered. No phrase begins until the server has said where the move leads, so during an outage it's followed by silence.
- After a move, the new phrase keeps its own pause. The start of a book has at least half a second.
- A refused move keeps the buffer and the phrase to return to. If waiting for the refusal lengthens a pause, that time is made up later.
- `p` goes to the current section's heading, or from a heading to the one before, or else to the start. `n` with no heading left repeats the current phrase.
- `g` with any digits is a command, so `g0` and `g100000` get "no such page". `--page` leaves nothing for `r` to return to.
- Commands are in lower case, and only spaces may come between them. A number may have leading zeros. An empty line does nothing.
- A mistyped line is answered without the server. The other messages come in the order typed, and may wait for the server. After a restart, commands follow its new headings and pages.
- `w` cuts each title to 120 bytes, between characters, and escapes direction marks and control characters other than tabs. A heading with no title ends sections as any other does, but isn't named.
- Commands before a stop, or the end of the book, are still answered during the 3 s for leaving the bookmark, but move nothing. Those after a `q` are ignored, and so may be one typed within 0.1 s before a signal.
- Every way of stopping ends the sound at once, and resuming repeats that phrase, even if a move was waiting for it to end. A finished book resumes at its last phrase.
- A phrase has begun once its first sample has been written. Any failure to write, such as a full disk, leaves the bookmark as closing the player does.
- Once a signal has stopped the sound, another doesn't cut short the wait to leave the bookmark. After `q` or a closed player, two Ctrl-Cs do.
- A hold's silence isn't lost time, so it's never made up. Any wait for the next phrase before the `h` or after the `c` is, where those add up to more than its pause. So is a pause's stretch, even if a hold covered it.
- An early `c` waits out the rest of the pause.
- An `h` in a pause, or before the first phrase, holds the book there. Input that can't be read counts as `c`, as its end does.
- During a hold, the listener keeps asking a server that has refused it. If the server relents, or the old recording is put back, the book goes on after `c`.
- Keys may wait while the player isn't reading, though never until another phrase has begun, and a signal still ends the listener within 5 s.
- A listener that has stopped leaves its bookmark, and then waits to print its messages, until a signal ends it. If standard error is closed, they're lost and the book goes on.
- Only the server keeps a student's place.
- Bookmarks are saved each second, and at SIGTERM or Ctrl-C. While the disk is slow or failing, moves wait in memory until it recovers, and a shutdown waits for the disk.
- The operator gives out tokens.
- A student may make 100 requests a second and have 8 streams. A ninth closes the most idle.
- The listener buffers about 30 s. It gives up when it has nothing to play and the server has been silent for 2 minutes, but never during a hold, and each `c` that ends one starts those afresh. Time in which the listener was suspended or its output was held up doesn't count.
- If the server refuses a listener partway through a book, the phrases that were cleared are played before it stops and says why. During a hold, all of that waits for `c`.
- A listener that finds its recording changed plays the phrases that were cleared, says so and exits with 1, without moving the bookmark. Any difference in the samples is a change. A fresh file or new headings alone aren't. If the old recording is put back before those phrases run out, the book goes on.
- Once the recording has changed, `w` gets no answer, and a move ends the book after the phrase that's playing and any hold, even a `g` to a page that the book never had.
- A student who stops is also told of a change that the listener has found by the time it ends, and `q` then exits with 1.
- The server won't start if a book is unreadable, has no speech, or has headings out of order. Nor will it if a page's number is outside 1 to 99999 or doesn't rise, or its time falls or comes after the last phrase. `narrate` refuses such a script.
- Pages are ordered only among themselves, and so are headings. Extra spaces after a line's time, or at its end, don't count, except that `#` marks with no title need a space after them to give a level.
- If `narrate` is cut short, the book has its old recording or its new one, and that recording's headings or none. Running it again finishes the job.
