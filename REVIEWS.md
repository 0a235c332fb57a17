# Reviews

## 2027-01-09, at 19e55aa

I read the code and its claims, and ran the built relay on real sockets, with numbered frames and no recorded voices. I found two bugs.

### Bugs

**1. What a caller said on hold is heard and broadcast, if their network stalls as they go on air.**
- Input, with the default options: Ann is on air, and the producer has sent `next` for Bob. Bob's network stalls for 2.2 s. In its first 2 s he's on hold, and says frames 6000 to 6099. Ann then hangs up, the producer gets `on-air 2 Bob`, and Bob says hello in frames 2000 to 2009. The stall ends, and all 110 frames arrive together.
- Right answer: nobody hears any of 6000 to 6099. The ticket and rules 7 and 12 in NOTES.md say that nobody hears a caller until they go on air, and a stall of under 3 s is one that the relay is meant to ride out.
- What happened: the host heard 6000 to 6024, and they aired, though Bob had said them at least 1.5 s before he went on air. His hello was lost in their place. The producer was told nothing of it.
- It also happens with `take`, and with stalls of 0.4 s and 3 s. Likewise, when the host's network stalled across the `resume` after the news, half a second of what they'd said during the news aired.

**2. The relay starts with a token that can never sign in, and a long sign-in gets no answer.** This one is minor.
- Input: `TOKENS=host:T`, where T is 256 characters, the length that `openssl rand -hex 128` gives. The host sends `host T`.
- Right answer: `ok`, or else a refusal to start. README.md asks for "16 random bytes or more" and gives no upper limit. It also says that a sign-in is answered by `ok` or by one of three errors.
- What happened: the relay started without a warning, and closed the host's connection without an answer. A caller with a name of 300 characters gets no answer either, where 33 get `error bad-sign-in`.
- A token with spaces, as in `host:correct horse battery staple`, also starts without a warning, and its sign-in gets `error bad-sign-in`.
- `cut` with 300 digits gets `bad-command`, though NOTES.md says `no-such-phrase` "however long".

### For the owner to decide

README.md or NOTES.md allows each of these. I saw each one, and each could hurt a show. The worst is first.

1. **A caller who swears and hangs up can beat a plain `dump`.** Bob was lined up, and said hello half a second after Ann hung up. `dump` took his hello and said `aired=0`, and all of Ann's remark aired. The advice to "dump first" can't help when it's the caller who ends the call. `dump 3` took both. When Bob spoke within 300 ms, `cut 1` took his first sentence along with her remark.
2. **A dumped caller can be almost live at once.** After a 7 s rant was dumped, the caller paused for 320 ms and went on. That aired 0.3 s after it was said. Should they stay on air without a margin?
3. **A stall loses words, and nobody is told.** In a 2 s stall, 1.5 s of innocent speech never aired, despite rule 6.
4. **A stall of over 3 s, or a reconnection, lets a dumped remark out.** With a 3.5 s stall, `dump` said `aired=0` and the first half aired. A host who reconnected half a second into a muted remark had its rest aired.
5. **A transmitter with Linux's default receive buffer can run over the news.** One read nothing for 40 s, wasn't cut off, and was then handed all 40 s. With a 16 KB buffer it was cut off.
6. **A hold-up as long as the delay leaves no time to dump.** Half a second of the caller aired 1 ms after the host first heard it.
7. **Speech below `--speech-level` isn't reported.** After 0.8 s of a whisper had aired, `held` listed nothing and `dump` said `aired=0`.
8. **A restart during the news comes back unmuted,** so whatever the host is saying airs.
9. **A lined-up caller goes on air during the news,** and a `resume` then airs them from the middle of a sentence. This is an open question in NOTES.md.
10. **Two producers who `dump` one remark also lose the innocent phrase before it.**
11. **A token can be printed.** `TOKENS=SECRET:Host`, which is both swapped and misspelt, is refused with `unknown role SECRET`.

### Tried, with no bug found

- A 15-minute call: every word aired in order, there was one frame per tick, and memory stayed at 3 MB.
- The line-up: replacing and cancelling it, refused commands, dropping the lined-up caller, and its producer leaving.
- Sound in pieces that never end on a frame's edge, sent with the sign-in, or sent just before hanging up.
- A `dump` from a producer who closes the connection without reading, blank and 100 KB commands, and wrong tokens and options.
- A remark with a 2.9 s stall in it, a caller who read nothing for 9 s while talking, and hold-ups of 2 to 20 s, also on one core.
- Unbroken speech up to the news at the shortest notice, which ended on time.
- 98 clients flooding with sound or with `status`, tens of thousands of callers ringing off, and 300 silent strangers at a relay with 128 file descriptors. Nobody in the show was cut off, and no word was lost.

## 2027-01-09, second review, at dc66df1

The code is as it was for the review above, so its findings stand and aren't repeated. I looked at commands that meet a hold-up or a stall, at what a stall leaves behind, and at what the producer isn't told. I ran the built relay on real sockets, with numbered frames and no recorded voices, and with the default options unless I say otherwise. I found three bugs.

### Bugs

**1. A dump that's sent in time can miss its remark, if the relay is held up, and still say `aired=0`.**
- Input: Ann says frames 6000 to 6049, and then both speakers send silence. A second later the relay is held up for 3 s, by SIGSTOP and SIGCONT. The producer sends `dump 3` 0.2 s into the hold-up, which is 2.2 s after the remark began.
- Right answer: none of the remark airs, by rule 1. It was said within the 3 s, and it's still 2 s from the air when the relay runs again. NOTES.md allows less time to dump what's said during a hold-up, but this was said before it.
- What happened: in 8 runs of 18, the producer got `dumped removed=3000 aired=0` and `ok`, and the whole remark aired 2 s later. In the other 10 it was dumped. `dump 2` missed in the same way with a 2 s hold-up, in 4 runs of 10.
- `dump` and `cut` can lose too. With the hold-up 5 s after the remark's end, the command is sent 0.8 s before the remark is due, and before any transmitter has been sent it. Some or all of it aired in 7 runs of 15 with `dump` (3 s hold-up), and in 4 of 10 with `cut 1` (2 s hold-up). Those did report it in `aired`.

**2. A remark that begins in a stall escapes a dump that's sent during the stall.** This is the late sound of the first review's bug 1, but here it defeats a dump.
- Input: Ann says an innocent phrase, and there's a 2 s pause. The host's network stalls for 1.2 s, just as the host begins a 3 s remark, frames 6000 to 6149. The producer, who hears the host in the studio, sends `dump 2` a second into it. The first 60 frames arrive 0.2 s later, and the rest on time.
- Right answer: none of the remark airs, as happens without the stall. README.md says that `dump SECONDS` "removes everything that was said" in that time and mutes the rest, and a stall of under 3 s is one that the relay is meant to ride out. At the least, the producer shouldn't be led to think that it's gone.
- What happened: the producer got `dumped removed=2000 aired=0`. Then 6000 to 6024 and 6062 to 6149 aired, which is 2.3 s of the 3.
- With a plain `dump`, as much aired, and Ann's innocent phrase was taken in its place.

**3. After a short stall, host and caller air in the wrong order, and a cut takes the other's words.**
- Input: Ann's network stalls for 0.6 s while nobody is speaking, and then runs perfectly. Two seconds later she says frames 6000 to 6009. The host hears her, and 40 ms after she ends, answers with 1000 to 1009.
- Right answer: 6000 to 6009 and then 1000 to 1009, by rule 6, as happens without the stall. Both reached the relay on time and in that order. NOTES.md says that a speaker catches up slowly, but not that this may reorder the conversation.
- What happened: the answer aired first, and then the question. The same exchange still overlapped on air 20 s after the stall, and was right again by 25 s.
- Five seconds after such a stall, Ann made a 1 s remark, and the host began a 2 s reply after a pause of 600 ms. `held` listed them as one phrase with `who=both`, and cutting it took the whole reply, despite rule 10. Without the stall they were two phrases, and the reply aired.

### For the owner to decide

README.md or NOTES.md allows each of these, or says nothing of it. I saw each one, and each could hurt a show. The worst is first.

1. **A caller can be broadcast with nobody having heard them.** The host's connection closed, Ann hung up, and Bob, who was lined up, went on air. All that he said aired. Only the host gets a caller's live sound, and neither a notice nor `status` says that the host, or the transmitter, has gone.
2. **A transmitter with the advised 16 KB buffer can still run over the news.** One that plays in real time stayed 8 s late after an 8 s stall, and 5 s late after a 5 s hold-up of the relay. It wasn't cut off, nobody was told, and the show's last words played that long after `news started`, despite rule 5.
3. **A dump's muting can swallow the apology and the next call.** The host talked over Ann, and the producer dumped and dropped her. The host and then Bob spoke for 20 s, with gaps of 200 ms, and none of it aired. The producer was told `margin restored` and `on-air 2 Bob`. Only `status` shows that the line is still muted.
4. **A second `dump` in one long rant throws away the rebuilt delay.** Ann was still muted 8 s after the first, and the margin was back. The second said `removed=7000 aired=2000`, which was about the host's innocent question, and her next remark aired 0.9 s after she said it.
5. **The caller is live just before every news.** With ample notice, the delay was 1 s with 30 s to go, and 0 for the last 10 s. A remark then had aired in full before the `dump`.
6. **The news can be lost without a word.** A second producer's `news 3600` replaced the first's `news 40`, and the first was told nothing. A restart forgets the news too. And a `resume` that was meant to end a dump's muting arrived just after `news started`, and put the host on air over the news (`--delay 1`).
7. **A caller's phone that sends few frames in silence keeps the host muted.** After a dump, Ann sent one silent frame every 200 ms. The host talked for 24 s, with a full second's pause in every three, and none of it aired.
8. **Ordinary jitter leaves holes in words.** Each time that 100 ms of frames came late, about that much silence aired in the middle of the speech, though there were 7 s in hand.
9. **One caller can take all 100 lines.** They can stay silent, and were still there after 40 s, when a real caller got `lines-full`.
10. **Short notice speeds speech up more than it needs to.** With `news 20`, 6 s of unbroken speech aired at normal speed, and the other 14 s at double speed. One and a half times throughout would have done.
11. **A dump leaves a remark's soft start.** A second of sound just under `--speech-level` led into a loud word. `dump` took the word and said `aired=0`, and the soft part aired.

### Tried, with no bug found

- 24 random shows of 50 to 90 s, with delays of 1 to 20 s, random cuts, and the news in over half. I checked `held` and `aired` against what the transmitter got. No cut word aired afterward, the rest aired in order, and the news began within 30 ms of its time.
- Transmitters that read at 0 to 80% of real time, also with Ethernet's packet size. Each was cut off when 11 to 13 s behind.
- Bursts of up to 5,000 callers who sign in and hang up at once, floods from hold and from strangers, and 500 transmitters. No producer was cut off, and a dump was answered within 150 ms.
- A command cut short by a closed connection, half a frame or line left unfinished, odd numbers and spacing, and lines at the length limit.
- A second relay on the same port, one token for two roles, two tokens for one, tokens with `/` or `:`, IPv6, SIGTERM and SIGINT, and a 60 s hold-up just before the news.
