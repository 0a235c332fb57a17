# Notes

## Rules that must always hold
Here "I" is the producer.

1. What I dump or cut in time never reaches the transmitter. The whole phrase goes, with whatever is still to come of it, unless I `resume` in the middle of it. Neither a hold-up nor a stall of up to 3 s splits a remark, ends its muting early or lets it out.
2. If part of what I dump or cut had already aired, I'm told how much.
3. Speech that I didn't dump or cut airs in order and unbroken, and is never lengthened. Only pauses and muted silence are. A cut takes no word from any other phrase. Once a speaker has caught up, a past stall neither reorders the conversation nor makes a cut take another phrase.
4. The transmitter gets exactly one frame per tick, whatever anyone does.
5. Only a caller whom a producer has taken or lined up ever goes on air, one at a time, and never until the whole safety margin is back.
6. The show ends on time: when the news starts, nothing is left in the delay.
7. The host and the caller on air hear each other at once. A caller on hold, lined up or not, hears nothing and is heard by nobody, and nothing that's said during the news airs. A stall of up to 3 s lets neither out later.

## Other rules
- A phrase ends after 300 ms in which the mix of both voices is quiet. Only quiet beyond that counts as a pause.
- A tick is *missing* if the host or the caller on air has no frame ready for it. It neither counts toward the 300 ms nor restarts them, so a phrase and a dump's muting last through it. A word from the other speaker counts as ever. In a pause, and during the news, a missing tick is like any quiet one.
- After 3 s of missing ticks in a row, a speaker counts as silent until they send again. So does one who has yet to send a frame on air, such as a host who has just reconnected. One who has left holds nothing open.
- A speaker who is on time owes nothing. They begin to owe once a second tick has passed since their last frame, and then owe one frame for each. They're let off once their next frame is over 3 s late, so that a stall of just 3 s is covered.
- A pause is lengthened by playing each of its frames twice, so it's at most doubled.
- A tick that's muted by a dump or a cut changes the delay as a tick of a pause does: it gives one tick back, or may be cut in the wind-down. So the margin can be restored while the muting lasts.
- The safety margin is the whole delay. The relay starts with it, filled with silence.
- A plain dump with no speech left in the delay empties the delay, in case of a whisper, and reports the phrase that aired last.
- Every plain `dump` counts, even two at the same moment. So if two producers react to one remark, the second takes the phrase before it, and reports on that one.
- A caller on air stays there after a dump or a cut, and when the margin is lost.
- A lined-up caller goes on air as soon as nobody is on air and the margin is there, even while a dump or a cut mutes the line. From `news started` they also wait for `resume`, whenever they were lined up. If they had to wait for the margin, `on-air` comes just after `margin restored`. `next` is never refused for want of margin.
- A call also ends, and makes way for the lined-up caller, when the relay cuts its caller off.
- `next` reads an ID as `take` and `drop` do, so a number that's too large to be one gets `bad-command`.
- A change of caller doesn't end a phrase. So if the new caller speaks within 300 ms of the last word, they're part of that phrase, and are dumped, cut or muted with it.
- A dump mutes the rest of its phrase. It also mutes both speakers until the frames that were waiting, and those that the host and the caller on air owed, have come through. A phrase that begins in that time is muted to its end. A `resume` ends that wait, and a caller on hold never causes one.
- A cut mutes only the rest of its own phrase, and only if that's under way. So a phrase that's waiting behind it in a microphone airs. A cut never ends a muting.
- A phrase *lasts* from its first word to the end of the 300 ms that close it, stalls included, or to a `resume`. Its number is good until two minutes after that. Numbers start from 1 when the relay starts, and a phrase that begins while muted gets none.
- `held` says `who=both` if both speakers' own frames count as speech, and also if neither's do and only their mix does. Lost words count toward neither `who` nor `length`.
- `dump SECONDS` counts back in ticks, by when each frame left its microphone. It reaches each phrase that lasted into those ticks, and removes both copies of a pause that was lengthened in them, in case of a whisper. So a repeat that comes later takes what has been said since, and the delay that its pauses gave back.
- Neither `cut` nor `dump SECONDS` removes the silence that the relay started with, or that it put in while muted, by a dump, a cut or the news.
- If the wind-down has merged a phrase's last quiet frame with the next phrase's first word, that frame belongs to the next phrase. So a cut of the earlier one leaves it, with those 20 ms of quiet in it.
- `cut` with any run of digits that isn't a phrase's number, and fits in a line, gets `no-such-phrase`. With a sign it gets `bad-command`.
- A frame counts as aired once it has left the delay, whether or not a transmitter has read it or is connected.
- The wind-down starts 20 times the delay plus ten seconds before the news, which is 150 s by default. From then on no new caller goes on air.
- It cuts pauses and muted silence first. If they aren't enough, it speeds speech up by merging two frames into one, saving at most one tick in ten. With less notice than ten times the delay it merges more often, up to one tick in two.
- When the news starts, the caller on air is hung up on, and those on hold stay, as does the line-up. Silence then airs, one frame per tick, until a `resume`. The delay is rebuilt during the news, so send `resume` that long before the show should be heard again.
- There's one host, and a new host connection replaces the old one. There may be several producers and transmitters, and 100 callers, of whom one is on air. A caller on hold hears nothing.
- A caller's name is 1 to 32 printable ASCII characters, with no spaces.
- A frame that's late for its tick leaves silence in its place, and airs after that.
- A speaker may be half a second ahead of the clock, and frames beyond that are heard by nobody. Frames still waiting for their tick when the news starts don't air.
- A speaker is *behind* once three frames or more have been waiting for a whole second, as after a stall. They catch up all at once in their next pause, and keep its first 300 ms. The gaps within a phrase are never shortened, so the 2 s of quiet that always bring them level are in a row, and count from the stall's end.
- Neither speaker catches up past the other. So if both are behind and one goes on talking, they stay in step, and catch up when both pause.
- Words that are lost to that limit restart the 300 ms of a phrase that's under way, and begin no new one, except that a dump mutes the rest of theirs. Silent frames that are lost don't end a phrase that's in the delay, so a stall can join two phrases.
- Frames that are waiting when their speaker hangs up or is dropped still air, and count toward the next speaker's half second.
- A client is cut off if it takes ten seconds to sign in or to finish a frame or a line, or if it closes its sending side.
- A listener is cut off if ten seconds of sound are waiting for it, and it doesn't catch up within a second. That sound is discarded.
- If the relay is held up so that a tick is 20 ms late, it first spends 20 ms on what's waiting. So a command that was sent meanwhile acts on the delay as it stood when the hold-up began, and `dump SECONDS` and `news SECONDS` count from then.
- It then makes up the missed ticks at once, and keeps only half a second of what each speaker said meanwhile. That airs, with less time to dump it, or none after a hold-up as long as the delay.
- A phrase that's under way can't end in a hold-up of 300 ms or more, and the time counts as part of it. That time doesn't count toward a speaker's 3 s.
- Speakers owe frames for the ticks of a hold-up too, and each frame that's read before those are made up pays for one. So a dump, a `resume` or a new call that's waiting at its end covers all that was said in it.
- When it's stopped, what's in the delay is discarded. It starts again unmuted, with no news scheduled.
