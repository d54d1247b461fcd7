# Notes

## Open questions about the spec
- **Should a skip cut off the phrase that's playing?** Most players do, but that would shorten speech. Here the phrase is finished first.
- **What is a pause's minimum?** The spec gives none. Here it's half of what the narrator left, and never under 120 ms, so a paragraph's break still sounds longer than a comma.
- **Who is a student?** Resuming needs a name that nobody else can use. Here the operator gives each student a token.

## Rules that must always hold
1. **I never hear a phrase stall.** It's cleared to play only when I've acknowledged all of its packets.
2. **Only silence is lengthened or shortened.** No sound in the recording is ever treated as a pause.
3. **No pause falls below its minimum,** however far behind I am.
4. **I hear the narrator's own samples, in order,** with none changed, left out or repeated.
5. **I'm hurried only to make up time that was lost.**
6. **I come back to the phrase that I was last hearing,** and nobody else can move my place.
