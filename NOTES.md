# Notes

## Rules that must always hold
1. **I never hear a phrase stall.** It's cleared to play only when I've acknowledged all of its packets. Neither a waiting message nor the server's disk ever holds up the sound.
2. **Only silence is lengthened or shortened.** No sound in the recording is ever treated as a pause.
3. **No pause falls below its minimum,** however far behind I am.
4. **I hear the narrator's own samples, in order,** with none changed, left out or repeated. In one run of the listener, they all come from one recording.
5. **I'm hurried only to make up time that was lost.**
6. **I come back to the last phrase that began, on any of my devices.**
   - Only a phrase that begins moves my bookmark, and nobody else can move it. So a listener that begins nothing new never undoes what I've read on another.
   - A refused move, a mistyped line, a `w` or a hold never loses my place, however long the hold lasts and whatever the link does meanwhile. I still hear every phrase, once each.
   - That's so however I stop, if the server can be reached within 3 s with the same recording. It covers `q`, Ctrl-C, SIGTERM, SIGHUP and closing my player. After a restart of the server, three round trips have to fit in that time.
7. **Each command counts once, in the order typed,** from the last phrase that had begun when I typed it, or from where my earlier moves led. A move leads to just the phrase that the rules give, however datagrams are lost, repeated or reordered.
8. **While I hold the book, no phrase begins.**

## Other rules that a user would notice
### Pauses
- Pauses are measured without the 40 ms of quiet that the phrase on each side keeps. A pause has no maximum.
- A pause's room noise isn't sent, so it plays as pure silence. The quiet after the last phrase isn't played.
- Pauses stretch while the listener has under 6 s to play, or early in a stream, under half of what has come. They shorten only while it has over 10 s.
- Waiting for a phrase to arrive, or for a move to be refused, is lost time where it lengthens a pause. A move, a resume or a restart of the server forgets any that hadn't been made up.
- A wait for the next phrase before an `h` or after its `c` is lost time, where those add up to more than its pause. So is a pause's stretch, even if a hold covered it.

### Commands
- Commands are in lower case, and only spaces may come between them. A number may have leading zeros. An empty line does nothing.
- Before any phrase has begun, a command starts from the phrase that the run opens at.
- A move finishes the phrase that's playing, and the new phrase keeps its own pause. The start of a book has at least half a second.
- `p` goes to the current section's heading, or from a heading to the one before, or else to the start. `n` with no heading left repeats the current phrase.
- `g` with any digits is a command, so `g0` and `g100000` get "no such page". `--page` leaves nothing for `r` to return to.
- A mistyped line is answered at once, so it can overtake messages that are waiting for the server. After a restart, commands follow the server's new headings and pages.
- `w` cuts each title to 120 bytes, between characters, and escapes direction marks and control characters other than tabs. A heading with no title ends sections as any other does, but isn't named.
- An `h` in a pause, or before the first phrase, holds the book there. Input that can't be read counts as `c`.
- Keys may wait while the player isn't reading, though never until another phrase has begun, and a signal still ends the listener within 5 s.

### Stopping
- Resuming repeats the phrase that was playing, even if a move was waiting for it to end. A finished book resumes at its last phrase.
- Commands before a stop, or the end of the book, are still answered during the 3 s for leaving the bookmark, but move nothing. Those after a `q` are ignored, and so may be one typed within 0.1 s before a signal.
- Any failure to write the sound, such as a full disk, leaves the bookmark as closing the player does.
- Once a signal has stopped the sound, another doesn't cut short the wait to leave the bookmark. After `q` or a closed player, two Ctrl-Cs do.
- A listener that has stopped leaves its bookmark, and then waits to print its messages, until a signal ends it. If standard error is closed, they're lost and the book goes on.

### Outages, refusals and changed recordings
- The listener buffers about 30 s. It gives up when it has nothing to play and the server has been silent for 2 minutes, and each `c` that ends a hold starts those afresh. Time in which the listener was suspended or its output was held up doesn't count.
- If the server refuses a listener partway through a book, the phrases that were cleared are played before it stops and says why. It keeps asking meanwhile, and during a hold, so the book goes on if the server relents or the old recording is put back.
- Any difference in the samples is a change of recording, but a fresh file isn't. A listener that finds one doesn't move the bookmark.
- Once the recording has changed, `w` gets no answer, and a move ends the book after the phrase that's playing and any hold, even a `g` to a page that the book never had.
- A student who stops is also told of a change that the listener has found by the time it ends, and `q` then exits with 1.

### The server and its books
- Bookmarks are saved each second, and at SIGTERM or Ctrl-C. While the disk is slow or failing, they wait in memory until it recovers, and a shutdown waits for the disk.
- A student may make 100 requests a second and have 8 streams. A ninth closes the most idle.
- The server won't start if a book is unreadable, has no speech, or has headings out of order or a page that's out of range or out of order. `narrate` refuses such a script.
- Pages are ordered only among themselves, and so are headings. Extra spaces after a line's time, or at its end, don't count, except that `#` marks with no title need a space after them to give a level.
- If `narrate` is cut short, the book has its old recording or its new one, and that recording's headings or none. Running it again finishes the job.
