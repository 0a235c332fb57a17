# Seven Seconds to Air

A phone-in relay for live radio. Host and caller hear each other at once, and the transmitter gets their conversation seven seconds late. The producer can dump a remark before it airs, and the relay then lengthens pauses until the delay is back. Before the news it winds the delay down, so that the show ends on time.

## Running it

Build it with `stet build`. Each role signs in with a token of its own, which should be 16 random bytes or more.

```bash
export TOKENS=host:change-this-host-token,caller:change-this-caller-token,producer:change-this-producer-token,transmitter:change-this-transmitter-token
tmp/main --listen 127.0.0.1:7000
```

`--delay` sets the delay, from 1 to 60 seconds. `--speech-level` is the mean sample size from which a frame counts as speech (200 by default). Set it above the noise on your lines, or the relay will find no pauses. Nothing is encrypted, so keep it on the station's own network.

To be the producer, in another bash:

```bash
exec 3<>/dev/tcp/127.0.0.1/7000
printf 'producer change-this-producer-token\nstatus\n' >&3
head -n 3 <&3
```
```text
ok
status delay=7000 full=7000 muted=no news=off
ok
```

## The protocol

A client connects over TCP and sends one line: `host TOKEN`, `caller TOKEN NAME`, `producer TOKEN` or `transmitter TOKEN`. The answer is `ok`, or else `error bad-sign-in`, `error denied` or `error lines-full`, and the connection is closed.

**Host, callers and transmitters** then carry nothing but sound: mono, 8,000 samples a second, signed 16-bit little-endian. A frame is 320 bytes, which is one tick of 20 ms. Speakers send in real time, and may send nothing while they're silent. The host and the caller on air each get the other's frames as they arrive. A transmitter gets one frame per tick.

**A producer** sends lines. Each is answered by `ok` or `error REASON`, after the notices that it causes. An unknown line gets `error bad-command`.

| Command | What it does | Errors |
|-|-|-|
| `take ID` | Puts a waiting caller on air | `no-such-caller`, `caller-on-air`, `no-margin` |
| `drop ID` | Hangs up on a caller. It dumps nothing | `no-such-caller` |
| `dump` | Removes everything from the start of the latest phrase, and mutes the rest of that phrase. Each further `dump` goes back one more | |
| `news SECONDS` | Ends the show that long from now, up to a day | `too-soon`, if that's under twice the present delay |
| `news off` | Cancels that | |
| `resume` | Stops muting, after the news or in the middle of a dumped phrase | `not-muted` |
| `status` | Gives the `status` line above, and a `waiting` or `on-air` line for each caller | |

Every producer gets these notices as they happen. Times in notices and in `status` are in milliseconds.

| Notice | Meaning |
|-|-|
| `waiting ID NAME`, `on-air ID NAME`, `gone ID` | A caller has rung, gone on air or left |
| `dumped removed=1200 aired=300` | The delay is 1.2 s shorter, and the phrase's first 0.3 s had already aired |
| `margin lost`, `margin restored` | Whether the full delay is there, so that a new caller may go on air |
| `news started` | The show has ended |

## What's proved

- A dump leaves nothing of the latest phrase in the delay, and removes nothing that was said before it. A frame that it removed never comes back.
- The dump reports exactly how much of that phrase had left for the transmitter.
- Apart from dumps and muting, frames leave the delay in the order they entered. Only quiet ones are repeated or skipped, and two are merged only while the news is scheduled.
- The news starts at the tick that was set, with nothing left in the delay.
- A caller is put on air only when the delay is at its full length.
- Each tick queues exactly one frame for each transmitter that's keeping up.
- Sound from a caller on hold changes nothing.
- No input can make the shared state panic, short of overflowing a counter of ticks or clients.

## What's only tested

Telling speech from quiet and finding where phrases begin, muting the rest of a dumped phrase, that pauses do bring the delay back, and how evenly speech is sped up. So are the mixing, the instant path between host and caller, sign-in, the wording of notices, that ticks keep to the clock, and that the bytes on a transmitter's socket are the delay's frames and nothing else.

The tests play generated shows against a plain model, run the whole server on a simulated network and clock, and run the built program with all 100 phone lines taken. They use made-up frames, and no recorded voices.
