# Reviews

## 2027-01-09, at 19e55aa

I read the code and its claims, and ran the built relay on real sockets, with numbered frames and no recorded voices. I found two bugs.

### Bugs

**1. What a caller said on hold is heard and broadcast, if their network stalls as they go on air.**
- Input, with the default options: Ann is on air, and the producer has sent `next` for Bob. Bob's network stalls for 2.2 s. In its first 2 s he's on hold, and says frames 6000 to 6099. Ann then hangs up, the producer gets `on-air 2 Bob`, and Bob says hello in frames 2000 to 2009. The stall ends, and all 110 frames arrive together.
- Right answer: nobody hears any of 6000 to 6099. The ticket and rules 7 and 12 in NOTES.md say that nobody hears a caller until they go on air, and a stall of under 3 s is one that the relay is meant to ride out.
- What happened: the host heard 6000 to 6024, and they aired, though Bob had said them at least 1.5 s before he went on air. His hello was lost in their place. The producer was told nothing of it.
- It also happens with `take`, and with stalls of 0.4 s and 3 s. Likewise, when the host's network stalled across the `resume` after the news, half a second of what they'd said during the news aired.

**2. The relay starts with a token that can never sign in, and a long sign-in gets no answer.** This one is minor.
- Input: `TOKENS=host:T`, where T is 256 characters, the length that `openssl rand -hex 128` gives. The host sends `host T`.
- Right answer: `ok`, or else a refusal to start. README.md asks for "16 random bytes or more" and gives no upper limit. It also says that a sign-in is answered by `ok` or by one of three errors.
- What happened: the relay started without a warning, and closed the host's connection without an answer. A caller with a name of 300 characters gets no answer either, where 33 get `error bad-sign-in`.
- A token with spaces, as in `host:correct horse battery staple`, also starts without a warning, and its sign-in gets `error bad-sign-in`.
- `cut` with 300 digits gets `bad-command`, though NOTES.md says `no-such-phrase` "however long".

### For the owner to decide

README.md or NOTES.md allows each of these. I saw each one, and each could hurt a show. The worst is first.

1. **A caller who swears and hangs up can beat a plain `dump`.** Bob was lined up, and said hello half a second after Ann hung up. `dump` took his hello and said `aired=0`, and all of Ann's remark aired. The advice to "dump first" can't help when it's the caller who ends the call. `dump 3` took both. When Bob spoke within 300 ms, `cut 1` took his first sentence along with her remark.
2. **A dumped caller can be almost live at once.** After a 7 s rant was dumped, the caller paused for 320 ms and went on. That aired 0.3 s after it was said. Should they stay on air without a margin?
3. **A stall loses words, and nobody is told.** In a 2 s stall, 1.5 s of innocent speech never aired, despite rule 6.
4. **A stall of over 3 s, or a reconnection, lets a dumped remark out.** With a 3.5 s stall, `dump` said `aired=0` and the first half aired. A host who reconnected half a second into a muted remark had its rest aired.
5. **A transmitter with Linux's default receive buffer can run over the news.** One read nothing for 40 s, wasn't cut off, and was then handed all 40 s. With a 16 KB buffer it was cut off.
6. **A hold-up as long as the delay leaves no time to dump.** Half a second of the caller aired 1 ms after the host first heard it.
7. **Speech below `--speech-level` isn't reported.** After 0.8 s of a whisper had aired, `held` listed nothing and `dump` said `aired=0`.
8. **A restart during the news comes back unmuted,** so whatever the host is saying airs.
9. **A lined-up caller goes on air during the news,** and a `resume` then airs them from the middle of a sentence. This is an open question in NOTES.md.
10. **Two producers who `dump` one remark also lose the innocent phrase before it.**
11. **A token can be printed.** `TOKENS=SECRET:Host`, which is both swapped and misspelt, is refused with `unknown role SECRET`.

### Tried, with no bug found

- A 15-minute call: every word aired in order, there was one frame per tick, and memory stayed at 3 MB.
- The line-up: replacing and cancelling it, refused commands, dropping the lined-up caller, and its producer leaving.
- Sound in pieces that never end on a frame's edge, sent with the sign-in, or sent just before hanging up.
- A `dump` from a producer who closes the connection without reading, blank and 100 KB commands, and wrong tokens and options.
- A remark with a 2.9 s stall in it, a caller who read nothing for 9 s while talking, and hold-ups of 2 to 20 s, also on one core.
- Unbroken speech up to the news at the shortest notice, which ended on time.
- 98 clients flooding with sound or with `status`, tens of thousands of callers ringing off, and 300 silent strangers at a relay with 128 file descriptors. Nobody in the show was cut off, and no word was lost.
