#!/usr/bin/env python3
"""Runs the built relay on real sockets and a real clock.

Each check has a relay of its own, and they all run side by side.
"""
import os
import select
import signal
import socket
import struct
import subprocess
import threading
import time
from concurrent.futures import ThreadPoolExecutor
from contextlib import contextmanager, suppress
from functools import partial

ROLES = ["host", "caller", "producer", "transmitter"]
FRAME_SIZE = 320
TICK = 0.02


def token(role):
    return f"the-secret-of-the-{role}"


def frames(samples):
    return b"".join(struct.pack("<h", sample) * 160 for sample in samples)


class Client:
    def __init__(self, port, role, name="", answer="ok", receive_buffer=None):
        self.socket = socket.socket()
        self.socket.settimeout(30)
        if receive_buffer:
            self.socket.setsockopt(socket.SOL_SOCKET, socket.SO_RCVBUF, receive_buffer)
        self.socket.connect(("127.0.0.1", port))
        self.input = self.socket.makefile("rb")
        self.socket.sendall(f"{role} {token(role)} {name}\n".encode())
        assert self.line() == answer

    def line(self):
        line = self.input.readline()
        assert line, "the relay hung up"
        return line.decode().strip()

    def command(self, text):
        """Returns every line up to the command's answer."""
        self.socket.sendall(f"{text}\n".encode())
        lines = [self.line()]
        while lines[-1].split()[0] not in ("ok", "error"):
            lines.append(self.line())
        return lines

    def send(self, samples):
        self.socket.sendall(frames(samples))

    def hear(self, count):
        return [struct.unpack_from("<h", self.input.read(FRAME_SIZE))[0] for _ in range(count)]

    def is_reset_within(self, seconds):
        """Reads nothing. A plain close doesn't count, since stale sound would still arrive."""
        poll = select.poll()
        poll.register(self.socket, select.POLLERR)
        return bool(poll.poll(seconds * 1000))

    def flood(self, until):
        while not until.is_set():
            self.socket.sendall(frames([9999]) * 200)


@contextmanager
def relay(port, *options):
    process = subprocess.Popen(
        [os.environ["PROGRAM"], "--listen", f"127.0.0.1:{port}", *options],
        env={**os.environ, "TOKENS": ",".join(f"{role}:{token(role)}" for role in ROLES)},
        stdout=subprocess.PIPE,
    )
    try:
        assert process.stdout.readline().startswith(b"listening")
        yield process
        process.terminate()
        assert process.wait(10) == 0
    finally:
        process.kill()


@contextmanager
def held_up(process):
    process.send_signal(signal.SIGSTOP)
    yield
    process.send_signal(signal.SIGCONT)


def without_silence(samples):
    return [sample for sample in samples if sample != 0]


class Show:
    """A host, a producer, a transmitter and those callers, of whom the first is on air."""

    def __init__(self, port, *names):
        self.callers = [Client(port, "caller", name) for name in names]
        self.host, self.producer = Client(port, "host"), Client(port, "producer")
        if names:
            assert self.producer.command("take 1") == [f"on-air 1 {names[0]}", "ok"]
        self.transmitter = Client(port, "transmitter")
        self.unsent = {speaker: [] for speaker in [self.host, *self.callers]}
        self.aired = []

    def listen(self, ticks):
        self.aired += self.transmitter.hear(ticks)

    def say(self, speaker, samples, is_stalled=False):
        """The others send silence. The transmitter's frames are their clock, and what's said in a
        stall is sent with the first frame after it."""
        for sample in samples:
            for client, waiting in self.unsent.items():
                waiting.append(sample if client is speaker else 0)
                if not (is_stalled and client is speaker):
                    client.send(waiting)
                    waiting.clear()
            self.listen(1)

    def hang_up(self, caller):
        del self.unsent[caller]
        caller.socket.shutdown(socket.SHUT_RDWR)


# One frame per tick, and none of what's dumped or cut.


def play_show(port):
    """Every phone line is taken, and ten of the callers on hold flood theirs."""
    started = time.monotonic()
    with relay(port) as process:
        show = Show(port, *(f"caller{i}" for i in range(100)))
        connected = time.monotonic()
        callers, host, producer = show.callers, show.host, show.producer
        Client(port, "caller", "late", answer="error lines-full")

        done = threading.Event()
        flooders = [threading.Thread(target=c.flood, args=[done], daemon=True) for c in callers[90:]]
        for flooder in flooders:
            flooder.start()

        greeting, insult = list(range(1000, 1020)), list(range(6000, 6020))
        host.send(greeting)
        assert callers[0].hear(20) == greeting
        show.listen(50)
        host.send([0] * 20)
        show.listen(50)

        callers[0].send(insult)
        assert host.hear(20) == insult
        show.listen(50)
        told = producer.command("dump")
        assert told[0].endswith(" aired=0") and told[1:] == ["margin lost", "ok"], told
        done.set()
        for flooder in flooders:
            flooder.join()

        # The ticks that are missed while the process is stopped have to be made up.
        with held_up(process):
            time.sleep(3)
        assert producer.line() == "margin restored"
        show.listen(450)
        assert without_silence(show.aired) == greeting

        ended = time.monotonic()
        assert ended - started >= len(show.aired) * TICK, "frames came faster than the clock"
        assert ended - connected < len(show.aired) * TICK + 2, "frames were lost"


def cut_a_remark(port):
    with relay(port):
        show = Show(port, "ann")
        say, host, [caller], producer = show.say, show.host, show.callers, show.producer

        question, answer = list(range(1000, 1020)), list(range(3000, 3020))
        for speaker, words in [(host, question), (caller, [6000] * 20), (host, answer)]:
            say(speaker, words + [0] * 50)
        listed = [line.split(" length=")[0] for line in producer.command("held")]
        assert listed == ["phrase 1 who=host", "phrase 2 who=caller", "phrase 3 who=host", "ok"], listed
        told = producer.command("cut 2")
        assert told[0].startswith("cut 2 ") and told[0].endswith(" aired=0"), told

        say(host, [0] * 50)
        say(caller, [7000] * 20 + [0] * 20)
        say(host, [8000] * 10)
        told = [line for line in producer.command("dump 1") if not line.startswith("margin")]
        assert told[0].startswith("dumped ") and told[0].endswith(" aired=0"), told
        say(host, [8000] * 10 + [0] * 400)
        assert without_silence(show.aired) == question + answer


# Stalls.


def rant_through_a_stall(port):
    with relay(port, "--delay", "3"):
        show = Show(port, "ann")
        say, producer = partial(show.say, show.callers[0]), show.producer

        say([6000] * 40 + [0] * 8)
        say([6000] * 10, is_stalled=True)
        say([6000] * 30)
        assert producer.command("dump")[0].endswith(" aired=0")

        # The microphone has room for just the first words and the gap after them.
        say([6000] * 40)
        say([6000] * 15 + [0] * 10 + [6000] * 100, is_stalled=True)
        say([0] * 10 + [6000] * 40)
        told = producer.command("status")
        assert told[:2] == ["margin restored", "status delay=3000 full=3000 muted=yes news=off"], told

        say([0] * 50 + [7000] * 50)
        assert producer.command("dump")[0].endswith(" aired=0")
        say([7000] * 25 + [0] * 50 + [1000] * 10 + [0] * 200)
        assert without_silence(show.aired) == [1000] * 10


def stall_at_the_worst_times(port):
    with relay(port, "--delay", "3"):
        show = Show(port, "ann", "bob")
        say, host, [ann, bob], producer = show.say, show.host, show.callers, show.producer
        assert producer.command("next 2")[-1] == "ok"

        hello, reply = list(range(2000, 2010)), list(range(3000, 3010))
        say(host, [0] * 10)
        say(host, [0] * 40 + [6000] * 35, is_stalled=True)
        assert producer.command("dump 1")[0].endswith(" aired=0")
        say(host, [6000] * 25, is_stalled=True)
        say(host, [6000] * 50 + [0] * 100)
        assert producer.line() == "margin restored"

        say(bob, [7000] * 90 + [0] * 10, is_stalled=True)
        show.hang_up(ann)
        assert [producer.line(), producer.line()] == ["gone 1", "on-air 2 bob"]
        say(bob, [0] * 10 + hello, is_stalled=True)

        # That leaves him behind, until he has been quiet for a while.
        say(bob, [0] * 150 + hello + [0] * 10)
        say(host, reply + [0] * 180)
        assert without_silence(show.aired) == hello + hello + reply


# Hold-ups.


def hold_up_a_remark(port):
    """The relay is stopped for longer than a transmitter's outbox lasts."""
    with relay(port, "--delay", "1") as process:
        show = Show(port)
        while show.transmitter.hear(1) != [6000]:
            show.host.send([6000] * 2)

        with held_up(process):
            time.sleep(11)
        show.listen(650)
        told = show.producer.command("dump")
        assert int(told[0].split("aired=")[1]) >= 11_000, f"the hold-up ended the phrase: {told}"


def dump_in_a_hold_up(port, command):
    """The command is sent while the relay is stopped, before the remark is due on air."""
    with relay(port, "--delay", "2") as process:
        show = Show(port)
        show.say(show.host, [6000] * 20 + [0] * 40)
        with held_up(process):
            time.sleep(0.2)
            show.producer.socket.sendall(f"{command}\n".encode())
            time.sleep(2.8)
            show.host.send([0] * 150)
        told = show.producer.line()
        show.listen(250)
        assert told.endswith(" aired=0") and not any(show.aired), f"`{command}` missed: {told}"


def dump_in_hold_ups(port, command):
    for _ in range(4):
        dump_in_a_hold_up(port, command)


# The longest delay, and the most callers.


def hold_longest_delay(port):
    with relay(port, "--delay", "60"):
        producer = Client(port, "producer")
        assert producer.command("status")[0] == "status delay=60000 full=60000 muted=no news=off"
        assert producer.command("news 119") == ["error too-soon"]
        assert producer.command("news 86400") == ["ok"]
        assert producer.command("dump") == ["dumped removed=60000 aired=0", "margin lost", "ok"]
        assert producer.command("news 2") == ["ok"]
        assert producer.line() == "news started"


def line_up_every_caller(port):
    with relay(port, "--delay", "1"):
        callers = {i: Client(port, "caller", f"caller{i}") for i in range(1, 101)}
        host, producer = Client(port, "host"), Client(port, "producer")
        assert producer.command("next 1") == ["next 1 caller1", "on-air 1 caller1", "ok"]
        for i in range(2, 100):
            assert producer.command(f"next {i}") == [f"next {i} caller{i}", "ok"]
            waiting = [f"waiting {later} caller{later}" for later in range(i + 1, 101)]
            assert producer.command("status")[2:] == [f"next {i} caller{i}", *waiting, "ok"]
            callers[i - 1].socket.shutdown(socket.SHUT_RDWR)
            assert [producer.line(), producer.line()] == [f"gone {i - 1}", f"on-air {i} caller{i}"]

        # The three lines arrive together, so the margin can't come back between them.
        assert producer.command("next 100\ndump\ndrop 99") == ["next 100 caller100", "ok"]
        told = [producer.line() for _ in range(7)]
        assert told[:3] == ["dumped removed=1000 aired=0", "margin lost", "ok"], told
        assert told[3:] == ["gone 99", "ok", "margin restored", "on-air 100 caller100"], told
        callers[100].send([1000])
        assert host.hear(1) == [1000]


# Listeners who fall behind.


def stall_a_transmitter(port):
    with relay(port):
        transmitter = Client(port, "transmitter", receive_buffer=4096)
        assert not transmitter.is_reset_within(8), "it was cut off too soon"
        assert transmitter.is_reset_within(8), "it would air 16 seconds late"


def fall_behind(port, role, reads_in_five):
    """The listener reads only that many of every five frames, while the speakers talk."""
    with relay(port):
        clients = {
            each: Client(port, each, name, receive_buffer=4096 if each == role else None)
            for each, name in [("caller", "ann"), ("host", ""), ("transmitter", "")]
        }
        assert Client(port, "producer").command("take 1")[-1] == "ok"
        listener, speaker = clients[role], clients["caller" if role == "host" else "host"]
        clock = Client(port, "transmitter")
        behind = 0
        with suppress(ConnectionResetError):
            while not listener.is_reset_within(0):
                assert behind < 16, f"the {role} is 16 seconds behind"
                speaker.send([1000] * 5)
                clock.hear(5)
                listener.hear(reads_in_five)
                behind += (5 - reads_in_five) * TICK
        assert behind > 8, f"the {role} was cut off too soon"


checks = [
    play_show,
    cut_a_remark,
    rant_through_a_stall,
    stall_at_the_worst_times,
    hold_up_a_remark,
    *(partial(dump_in_hold_ups, command=line) for line in ["dump", "dump 3", "cut 1"]),
    hold_longest_delay,
    line_up_every_caller,
    stall_a_transmitter,
    partial(fall_behind, role="transmitter", reads_in_five=1),
    partial(fall_behind, role="host", reads_in_five=0),
    partial(fall_behind, role="caller", reads_in_five=1),
]
with ThreadPoolExecutor(len(checks)) as pool:
    port = int(os.environ["PORT"])
    for job in [pool.submit(check, port + i) for i, check in enumerate(checks)]:
        job.result()
