# Notes

## Rules that must always hold
Here "I" is the producer.

1. What I dump or cut in time never reaches the transmitter. The whole phrase goes, with whatever is still to come of it, unless I `resume` in the middle of it. Neither a hold-up nor a stall of up to 3 s splits a remark, ends its muting early or lets it out.
2. If part of what I dump or cut had already aired, I'm told how much.
3. Speech that I didn't dump or cut airs in order and unbroken, and is never lengthened. Only pauses and muted silence are. A cut takes no word from any other phrase. Once a speaker has caught up, a past stall neither reorders the conversation nor makes a cut take another phrase.
4. The transmitter gets exactly one frame per tick, whatever anyone does.
5. Only a caller whom a producer has taken or lined up ever goes on air, one at a time, and never until the whole safety margin is back.
6. The show ends on time: when the news starts, nothing is left in the delay.
7. The host and the caller on air hear each other at once. A caller on hold, lined up or not, hears nothing and is heard by nobody, and nothing that's said during the news airs. A stall of up to 3 s lets neither out later.

## Other rules
These are the rules that neither SPEC.md nor README.md gives.

**Phrases**
- It's the mix of both voices that has to be quiet for a phrase to end.
- A change of caller doesn't end a phrase. So if the new caller speaks within 300 ms of the last word, they're part of that phrase, and are dumped, cut or muted with it.
- `held` says `who=both` if both speakers' own frames count as speech, and also if neither's do and only their mix does. Lost words count toward neither `who` nor `length`.

**Dumps and cuts**
- A plain dump with no speech left in the delay empties the delay, in case of a whisper, and reports the phrase that aired last, however long ago that was.
- `dump SECONDS` counts back in ticks, by when each frame left its microphone. It removes both copies of a pause that was lengthened in that time, in case of a whisper. So a later repeat also takes the delay that those pauses gave back.
- A frame counts as aired whether or not a transmitter has read it or is connected.
- `cut` with any run of digits that isn't a phrase's number, and fits in a line, gets `no-such-phrase`. With a sign it gets `bad-command`.

**Callers**
- A call also ends, and makes way for the lined-up caller, when the relay cuts its caller off.
- An ID that's too large to be one gets `bad-command`, from `take`, `next` and `drop` alike.
- Frames that are waiting when their speaker hangs up or is dropped still air, and count toward the next speaker's half second.

**The news**
- The wind-down speeds speech up by merging two frames into one, saving at most one tick in ten. With less notice than ten times the delay it merges more often, up to one tick in two.
- Frames that are still waiting for their tick when the news starts don't air.

**Stalls**
- In a pause, and during the news, a missing tick is like any quiet one.
- A speaker who has yet to send a frame on air, such as a host who has just reconnected, counts as silent. One who has left holds no phrase open.
- Words that a full microphone loses begin no new phrase, except that a dump mutes the rest of theirs. Silent frames that it loses don't end a phrase, so a stall can join two.
- A speaker is *behind* once three frames or more have been waiting for a whole second, and then catches up all at once. The gaps within a phrase are never shortened, so the 2 s of quiet that always bring them level are in a row, and count from the stall's end.
- Neither speaker catches up past the other. So if both are behind and one goes on talking, they stay in step, and catch up when both pause.

**Hold-ups**
- Once a tick is 20 ms late, the relay reads what's waiting before it runs that tick. Any command that it finds acts as of the hold-up's start, so `dump SECONDS` and `news SECONDS` count from then.
- Speakers owe frames for the ticks of a hold-up too, and each frame that's read before those are made up pays for one. So a dump, a `resume` or a new call that's waiting at its end covers all that was said in it.

**Connections**
- A client is cut off if it takes ten seconds to sign in or to finish a frame or a line, or if it closes its sending side.
- A listener who is ten seconds behind has a second to catch up before it's cut off. The sound that was waiting for it is then discarded.
