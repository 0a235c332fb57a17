# Seven Seconds to Air

This is a relay for a live phone-in radio show. The host and a caller hear each other at once, but the transmitter gets their conversation seven seconds late. That gives the producer time to *dump* a remark, which takes it out before it airs. The relay then quietly rebuilds the delay, and it runs the delay down before the news, so that the show ends on time.

## How it works

Sound travels in *frames* of 20 ms, and the relay sends the transmitter one frame at each *tick* of its clock. A *word* is a frame that's loud enough to count as speech.

- A **phrase** is a stretch of talk, by either speaker or both, that ends when there's no word for 300 ms. Any quiet beyond that is a *pause*. The producer takes out whole phrases: `dump` takes the latest, and `cut` takes one by its number. If the phrase is still going on, its rest is *muted*, so silence airs in its place.
- The **margin** is the whole delay, which the relay starts with, filled with silence. Taking out a phrase shortens the delay, so the margin is lost, and no new caller may go on air. The relay wins it back by playing each frame of a pause, or of muted silence, twice.
- The **wind-down** brings the delay to nothing by the time of the news. It starts 20 times the delay plus ten seconds before the news, which is 150 s by default, and no new caller goes on air from then on. It drops pauses and muted silence first, and speeds speech up only if those aren't enough.
- A **stall** is a time when a speaker's network holds back their frames. A **hold-up** is a time when the relay itself can't run.

## Running it

Each role signs in with a token of its own, which should be 16 random bytes or more. Build the relay with `stet build`, and start it like this:

```bash
export TOKENS=host:change-this-host-token,caller:change-this-caller-token,producer:change-this-producer-token,transmitter:change-this-transmitter-token
tmp/main --listen 127.0.0.1:7000
```

Now paste this into another bash. It plays the host, the producer and the transmitter, and takes 16 seconds. The host says three things, and the producer dumps the second when it's half over. Text stands in for sound, since its bytes are loud enough to count as speech.

```bash
exec 3<>/dev/tcp/127.0.0.1/7000 4<>/dev/tcp/127.0.0.1/7000 5<>/dev/tcp/127.0.0.1/7000
echo 'host change-this-host-token' >&3
echo 'producer change-this-producer-token' >&4
echo 'transmitter change-this-transmitter-token' >&5
for client in 3 4 5; do read -r answer <&$client; done

# For one second, the host repeats some text, or is silent. This prints what airs meanwhile.
say() {
  for frame in {1..50}; do
    if [ "$1" ]; then yes "$1"; else cat /dev/zero; fi | head -c 320 >&3
    head -c 320 <&5 | tr -d '\0'
  done
}

{
  say morning; say
  say rubbish; echo dump >&4; say rubbish; say
  say goodbye; for second in {1..10}; do say; done
} | uniq
head -n 4 <&4
exec 3>&- 4>&- 5>&-
```

The first two lines are what the transmitter got, and the rest are what the producer was told. The milliseconds that were `removed` may differ a little from run to run.

```text
morning
goodbye
dumped removed=1000 aired=0
margin lost
ok
margin restored
```

`--delay` sets the delay, from 1 to 60 seconds. `--speech-level` is the mean sample size from which a frame counts as speech, from 1 to 32767, and is 200 by default. Set it above the noise on your lines, or the relay will find no pauses.

A role may be left out of `TOKENS`. A name that isn't a role stops the relay from starting, and the refusal lists the four roles and quotes nothing from `TOKENS`. The exit code is 2 for that or a bad option, and 1 if the port is taken.

## Limits that a station must know

**A dump can miss, or take too much.**
- A plain `dump` takes the latest phrase. So it misses a caller who swears and hangs up, if the next caller has said hello, and `dump SECONDS` is safer. A repeat takes the phrase before, and can cost all of the delay that was rebuilt.
- Speech below `--speech-level` isn't listed or reported, and a dump can leave a remark's soft start.
- A stall of over 3 s can split a remark, and let out what was dumped, or said on hold or during the news.
- A caller can be almost live after a long dump, and just before the news. There's also less time to dump what's said in a hold-up, and none if that's as long as the delay.

**Muting can last too long, or not long enough.**
- It lasts until both speakers pause, so it can swallow an apology and go on into the next call. A phone that sends few frames while it's silent prolongs it. `resume` ends it.
- A host who reconnects can escape it.

**The producer isn't told everything.**
- No notice says that muting has ended, that words were lost, that the host or a transmitter has gone, or that the news was moved. So a caller can air with no host to hear them. `status` shows the muting and the time to the news.

**Sound can be damaged.**
- A frame that's late leaves silence in its place, and airs after that, so jitter puts holes in words. Only the first half second of what's said in a stall or a hold-up is kept.
- A speaker who sends nothing while they're silent gets longer phrases and fewer pauses, and may lose some words.
- News at short notice can speed speech up to double, even where less would have done.

**The show can run over the news.**
- A transmitter that stalls for under ten seconds, or waits through a hold-up, may stay that late. The relay can't see what the transmitter's own machine has accepted, which on Linux may be minutes of sound. So give its socket a small receive buffer, such as 16 KB (`SO_RCVBUF`).
- A `resume` that was meant to end a dump's muting puts the host on air if the news has just started.
- A restart discards what's in the delay, forgets the news, and comes back unmuted.

**It trusts its network.**
- Nothing is encrypted, so keep the relay on the station's own network. One caller can take all 100 lines.
- A token that has spaces, or is too long for the sign-in line, can never sign in, though the relay starts with it.

It hasn't been tried on real voices.

## The protocol

A client connects over TCP and sends one line: `host TOKEN`, `caller TOKEN NAME`, `producer TOKEN` or `transmitter TOKEN`. The answer is `ok`, or else `error bad-sign-in`, `error denied` or `error lines-full`, and the connection is closed. A line may be up to 256 bytes, not counting its ending. A longer sign-in gets `error bad-sign-in`, and a longer command gets `error bad-command`.

There's one host, and a new host connection replaces the old one. There may be several producers and transmitters, and 100 callers. One of those may be on air, and the others are on hold. A caller's name is 1 to 32 printable ASCII characters, with no spaces.

**Host, callers and transmitters** then carry nothing but sound: mono, 8,000 samples a second, signed 16-bit little-endian. A frame is 320 bytes, which is one tick of 20 ms. Speakers send a frame for every tick, in real time, and silent ones too. The host and the caller on air each get the other's frames as they arrive. A transmitter gets one frame per tick.

A frame that hasn't come isn't quiet, so a phrase lasts through a stall on a speaker's network. After 3 s the speaker counts as silent, until they send again.

Frames don't say when they were spoken, so the relay counts. A speaker, on hold or on air, **owes** one frame for each tick since their last one arrived. One who has sent nothing yet, or nothing for 3 s, or who has left, owes none. A speaker who is on time, with just one tick since their last frame, owes nothing either.
- Either kind of dump keeps the line muted until the frames that the host and the caller on air owe at that moment have come through, and to the end of any phrase that begins in them, even if its first words are lost.
- The frames that a caller owes on going on air, or that a speaker owes at a `resume`, are heard by nobody, and take no room from those that follow.

A stall also leaves its speaker up to half a second behind the other. They catch up in their next pause, losing no word and keeping the 300 ms that end their phrase. After 2 s of quiet they're within 100 ms of their proper place.

A listener that falls ten seconds behind is cut off, and is on time again when it reconnects.

**A producer** sends lines. Each is answered by `ok` or `error REASON`, after the notices that it causes. An unknown line gets `error bad-command`.

| Command | What it does | Errors |
|-|-|-|
| `take ID` | Puts a waiting caller on air | `no-such-caller`, `caller-on-air`, `no-margin` |
| `next ID` | Lines up a waiting caller to go on air next. Whoever was lined up before stays on hold | `no-such-caller`, `caller-on-air`, if it's that caller who is on air |
| `next off` | Lines up nobody | |
| `drop ID` | Hangs up on a caller. It dumps nothing | `no-such-caller` |
| `held` | Gives a line such as `phrase 2 who=caller length=1000 airs-in=3800` for each phrase that has a word in the delay, oldest first | |
| `cut N` | Removes what's held of phrase N, and nothing else. If it's still under way, its rest is muted | `no-such-phrase`, if that number hasn't been given or its phrase ended over two minutes ago |
| `dump` | Removes everything from the start of the latest phrase, and mutes the rest of that phrase. Each further `dump` goes back one more | |
| `dump SECONDS` | Removes everything that was said in the last 1 to 60 seconds, going back to the start of a phrase that was under way when they began. It mutes as `dump` does, and `aired` is the total for the phrases that it reached | |
| `news SECONDS` | Ends the show that long from now, up to a day, in place of any earlier `news` | `too-soon`, if that's 0 or under twice the present delay |
| `news off` | Cancels that | |
| `resume` | Stops muting, after the news or in the middle of a phrase that was dumped or cut | `not-muted` |
| `status` | Gives a line such as `status delay=7000 full=7000 muted=no news=off`, and a `waiting`, `next` or `on-air` line for each caller | |

**A lined-up caller** is on hold until the call on air ends, and then goes on air straight away, with `on-air` after the `gone`. If nobody is on air, `on-air` follows the `next` notice. Once they've gone on air or left, nobody is lined up, and that has no notice of its own.

No new caller goes on air without the margin, though. So after a dump or a cut, and in the wind-down, they stay lined up, and go on air just after `margin restored`. From `news started` they also wait for `resume`, though `take` still works during the news. To dump a remark and drop its caller, **dump first**. Otherwise the next caller is already on air, and a plain `dump` may take their hello instead.

**When the news starts,** the caller on air is hung up on. Those on hold stay, and so does the line-up. Silence then airs until a `resume`. The delay is rebuilt during the news, so send `resume` that long before the show should be heard again.

Phrases are numbered from 1 as they begin, except those that begin while muted. A phrase *lasts* from its first word to the end of the 300 ms that close it, stalls included, or to a `resume`. In a `phrase` line, `who` is `host`, `caller` or `both`, `length` runs from the first word to the latest, and `airs-in` is how much is held ahead of the first word, or 0 once that has aired.

**Which to use**
- **`held`, then `cut N`,** when there's time to look. It takes just the remark that you mean, and whoever has spoken since goes on unbroken.
- **`dump SECONDS`** when there isn't. Allow for the time that you took to react. It also takes everything that has been said since.
- **`dump`** only while the remark is still the latest phrase. If someone has begun another, it takes that one instead.

It's safe for two producers to send the same `cut` or `dump SECONDS`, since a repeat reaches no further back, and leaves the silence that muting has put in. A repeated `dump SECONDS` does take what has been said since the first. A second plain `dump` takes one more phrase.

If the relay is held up, a `dump` or a `cut` that's waiting when it runs again acts on the delay as it stood when the hold-up began. The missed ticks are made up after that, so the transmitter still gets a frame for each.

Every producer gets these notices as they happen. Times in notices, in `held` and in `status` are in milliseconds.

| Notice | Meaning |
|-|-|
| `waiting ID NAME`, `on-air ID NAME`, `gone ID` | A caller has rung, gone on air or left |
| `next ID NAME`, `next off` | A producer has lined up that caller, or nobody |
| `dumped removed=1200 aired=300` | The delay is 1.2 s shorter, and the phrase's first 0.3 s had already aired |
| `cut 2 removed=1200 aired=300` | The same, for a cut of phrase 2 |
| `margin lost`, `margin restored` | Whether the full delay is there, so that a new caller may go on air |
| `news started` | The show has ended |

## What's proved

The compiler proves the rules in this section for every input. A *microphone* is the relay's queue for the host's frames, or for those of the caller on air, and it holds half a second. Here a hold-up is one of 300 ms or more, and each of its ticks counts as a word of any phrase that's under way.

All of these rules have two limits:
- They're about clients that aren't ten seconds behind, and that the relay isn't hanging up on.
- They go by when a frame reaches the relay and leaves its microphone, and not by when it was spoken. Owed frames stand in for that, and **counting them is only tested.**

**Stalls**
- A tick is *missing* exactly when the host or the caller on air has begun sending, but has no frame ready, and that has lasted under 3 s. Hold-ups don't count toward the 3 s, and no command changes the count.
- A missing tick with no word in it neither counts toward the 300 ms that end a phrase nor restarts them.
- A frame that finds its microphone full is lost, even if it's a word. A lost word still restarts the 300 ms, if the phrase is under way when its turn comes.
- As many frames as a caller is counted as owing on going on air, or a speaker at a `resume`, are discarded as they arrive. Nobody hears them, and they enter no microphone. No command lets a speaker off, and a tick does only once they're over 3 s late.

**Dumps**
- A plain dump leaves no sound from the latest phrase in the delay, and never cuts between two words that are within 300 ms. It removes nothing from before that phrase, except for sound that the wind-down had merged into its first frame. A frame that it removed never airs.
- Either kind of dump mutes what's waiting in the microphones, and the rest of the phrase. The line also stays muted until the frames that the host and the caller on air owed have come through, and until that speaker has sent 300 ms without a word, even a lost one. It doesn't wait for a speaker who has left or is over 3 s late. The muting then ends by itself, unless the news has started. A `resume` ends it sooner, and discards what's waiting.
- `dump SECONDS` leaves no sound from those seconds in the delay, or from a phrase that lasted into them. It removes no frame from before that, and none of the silence that the relay started with or put in by muting. A frame that it removed never airs.
- The next thing that each producer is told is exactly how much was removed, and how much of the phrase had aired. For `dump SECONDS`, that's the total for the phrases that it reached.

**Cuts**
- `cut N` is carried out exactly when a phrase has that number and ended no more than two minutes ago. Otherwise it removes and mutes nothing.
- It removes just the frames that were said, unmuted, while that phrase lasted, and they never air. Every other phrase's words stay, in order.
- If the phrase is under way, it's muted to its end, or to a `resume` if that's sooner. The cut mutes nothing else, and never ends a muting.
- The next thing that each producer is told is the phrase's number, exactly how much was removed, and how much of that phrase had aired.

How much had *aired* runs from the phrase's first word to the last that has left the delay, stalls and hold-ups included. So a whisper that never counts as speech is reported as 0.

For cuts and for `dump SECONDS`, a frame that the wind-down has merged counts as its last word, if it has one. So if a phrase's last 20 ms of quiet were merged into the next phrase's first word, a cut of the earlier phrase leaves them.

**The air**
- Each tick puts the mix of the two microphones' next frames into the delay, or silence while it's muted. It queues one frame for each transmitter, which is the one that left the delay. Nothing else gives a transmitter anything, and only the clock can cause a tick.
- Frames leave the microphones and the delay in order. The delay repeats or skips a frame only in a pause or while a dump or a cut mutes it, and merges two only when the news is at most ten times the delay away. Once a frame is in a microphone, it's skipped only by a `resume`, or if it's too soft to be speech and so were the 300 ms of frames that left that microphone before it.
- The news starts at the tick that was asked for, with nothing left in the delay and no caller on air. `news` for up to a day ahead is refused only if it's too soon.

**The margin**
- `take` puts a waiting caller on air exactly when nobody is on air, the delay is full and the wind-down hasn't begun. A lined-up caller goes on air as soon as those three hold and the news isn't on, and no sooner. The news is on from its start until a `resume`. Nothing else puts anyone on air, and a caller on air stays there until their call ends.
- Each tick of a pause, and each that a dump or a cut mutes, gives one tick of delay back, until it's full or the wind-down begins. With no news scheduled, the margin is always back once the speakers have sent quiet frames for 300 ms plus the time that the delay had lost.

**The line-up**
- `next ID` lines up any caller on hold, and with any other ID it leaves whoever was lined up. Nothing else lines anyone up.
- They stay lined up until they go on air or leave, or a producer lines up another caller or sends `next off`. Until they go on air they're on hold, so what follows covers them too.

**Who hears what**
- A frame from the host or the caller on air is queued at once for the other, unless it's discarded as owed or its microphone already holds half a second. Speakers are sent nothing else, so a caller on hold hears nothing, and only producers get notices or callers' names.
- Sound that arrives while its caller is on hold changes nothing but what they owe, and a command from anyone but a producer changes nothing at all.
- A client joins only in the role that Stet's token check gave, and sends sound and commands only under its own id. Once it's signed in, its connection is handed just what was queued for it, and a frame's bytes are its samples.

No input can make the shared state panic, short of overflowing a counter of ticks or clients.

## What's only tested

Tests check the following, but nothing proves them.

- Telling speech from quiet, and noticing that the relay was held up. The proofs take both as given.
- That those rules for ticks add up to one dump or cut taking a whole remark, as it was spoken, through any stalls of up to 3 s, even if it began in one.
- How many frames a speaker owes, in a stall or a hold-up, and so that nothing said on hold or during the news gets out through one.
- That a command which waited through a hold-up goes before the missed ticks. The relay gives it 20 ms to be read.
- All that `held` lists, including that its numbers are the ones that `cut` goes by.
- That the wind-down never merges words of two phrases into one frame.
- That ticks keep to the clock, that sessions wake up and read frames whole, and that what's handed to a connection reaches the other end.
- Hanging up: that a dropped caller or a listener who falls behind is cut off, and that nobody is cut off without cause.
- Reading the options and `TOKENS`, reading and wording the lines, the `ok` or `error` that answers a command, turning ticks into milliseconds, and all notices but `dumped` and `cut`.
- How evenly speech is sped up, and that a speaker who is behind catches up in time, and stays in step with the other.
- That a refused sign-in, or a refusal to start, gives away nothing about the tokens. How long it takes isn't tested.

The tests play generated shows, and compare all that every client is sent with a plain model. They also run the whole server on a simulated network and clock, and run the built program with all 100 phone lines taken, with each of those callers lined up in turn, with speakers who stall, with a remark cut from the middle of the delay, with dumps and cuts sent while it's stopped, with listeners who fall behind, and stopped for 11 seconds. They run the example above too. They use made-up frames, and no recorded voices.

To check it all yourself, run `stet prove --thorough` and then `stet test --thorough --scripts`.
