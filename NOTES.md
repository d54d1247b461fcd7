# Notes

## Open questions about the spec
- **Should a skip cut off the phrase that's playing?** Most players do, but that would shorten speech. Here the phrase is finished first.
- **What is a pause's minimum?** The spec gives none. Here it's half of what the narrator left, and never under 120 ms, so a paragraph's break still sounds longer than a comma.
- **Who is a student?** Resuming needs a name that nobody else can use. Here the operator gives each student a token.

## Rules that must always hold
1. **I never hear a phrase stall.** It's cleared to play only when I've acknowledged all of its packets.
2. **Only silence is lengthened or shortened.** No sound in the recording is ever treated as a pause.
3. **No pause falls below its minimum,** however far behind I am.
4. **I hear the narrator's own samples, in order,** with none changed, left out or repeated.
5. **I'm hurried only to make up time that was lost.**
6. **I come back to the phrase that I was last hearing,** and nobody else can move my place.

## Other rules that a user would notice
- A pause is at least 200 ms in which no sample is beyond ±330. The phrase on each side keeps 40 ms of it, and pauses are measured without those.
- A pause's room noise isn't sent, so it plays as pure silence. The quiet after the last phrase isn't played, and a listener's very first phrase doesn't wait for its pause.
- Pauses stretch while the listener has under 6 s to play, or early in a stream, under half of what has come. They shorten only while it has over 10 s.
- A pause also lasts for as long as the next phrase takes to arrive. That time is made up later too.
- A skip, a resume or a restart of the server forgets any time that hadn't been made up.
- Skipping back goes to the current section's heading, or from a heading to the one before, or else to the start. Skipping forward with no heading left repeats the current phrase.
- After a skip, the heading keeps its own pause. The start of a book has at least half a second.
- Quitting stops the sound at once, and resuming repeats that phrase, even if a skip was waiting for it to end. A finished book resumes at its last phrase.
- Bookmarks are saved each second and at shutdown, so a crash can lose the latest second's moves. A failing disk doesn't stop the book.
- If a student plays a book on two devices, the bookmark is the latest phrase that the server heard had begun.
- If a recording is replaced during a restart, a listener that's still playing goes on from the same phrase number in the new one.
- A student may make 100 requests a second and have 8 streams. A ninth closes the most idle.
- The listener buffers about 30 s. It gives up when it has nothing to play and the server has been silent for 2 minutes.
- If the server refuses a listener partway through a book, the phrases that were cleared are played before it stops and says why.
- The server won't start if a book is unreadable, has no speech, or has headings out of order.
- If `narrate` is cut short, the book has its old recording or its new one, and that recording's headings or none. Running it again finishes the job.
