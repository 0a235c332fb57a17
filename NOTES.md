# Notes

## Open questions
- **Should a dump also remove what is still to be said of the remark?** The spec only says "back to the start of the phrase". A producer who is quick would then air the second half of the insult, so the relay keeps the microphones off the air until the next pause. `resume` ends that sooner.
- **What should give when there are too few pauses before the news?** The relay speeds the speech up a little, so that it neither overruns nor cuts the goodbye.
- **Should a caller who is already on air stay there when the margin is lost,** by a dump or before the news? The spec only keeps new callers off, so they stay, and the producer is told that the margin is gone.
- **What airs during the news?** Silence, one frame per tick, until the producer says `resume`. The news is taken to come from another studio.

## Rules that must always hold
1. What I dump never reaches the transmitter, and a dump takes the whole phrase.
2. The transmitter gets exactly one frame per tick, whatever anyone does.
3. No new caller goes on air until the whole safety margin is back.
4. If part of a remark had already aired, I'm told how much.
5. The show ends on time: when the news starts, nothing is left in the delay.
6. Speech that I didn't dump airs in order and unbroken. Only pauses are lengthened.
7. Host and caller hear each other at once, and a caller on hold is heard by nobody.
