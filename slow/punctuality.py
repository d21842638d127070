#!/usr/bin/env python3
# Measures how late the built relay's cells are, by their receive times in the kernel. It needs
# Linux and a quiet machine, and takes minutes: stet build && slow/punctuality.py tmp/main
import random, socket, statistics, struct, subprocess, sys, threading, time

SO_TIMESTAMPNS = 35
LIMIT_MS = 0.3
RUNS = 12


def message(size):
    return struct.pack(">I", size) + b"x" * size


EMPTY, LARGEST = message(0), message(1 << 20)


class Caller:
    def __init__(self, port, name, peer, pace_ms):
        self.pace_ms = pace_ms
        self.starts_ms = []  # for each cell, when the session began if that cell was on time
        self.socket = socket.create_connection(("127.0.0.1", port))
        self.socket.setsockopt(socket.IPPROTO_TCP, socket.TCP_NODELAY, 1)
        self.socket.setsockopt(socket.SOL_SOCKET, SO_TIMESTAMPNS, 1)
        self.socket.sendall(f"call {peer} {name}-0123456789abcdef\n".encode())
        threading.Thread(target=self.read, daemon=True).start()

    def read(self):
        try:
            while notes := self.socket.recvmsg(1024, 64, socket.MSG_WAITALL)[1]:
                seconds, nanos = struct.unpack("qq", notes[0][2])
                cell = len(self.starts_ms) + 1
                self.starts_ms.append(seconds * 1e3 + nanos / 1e6 - cell * self.pace_ms)
        except OSError:
            pass  # The relay was killed.

    def send(self, data):
        def write():
            try:
                self.socket.sendall(data)
            except OSError:
                pass  # It was still being held back at the end.

        threading.Thread(target=write, daemon=True).start()

    def hang_up(self):
        self.socket.shutdown(socket.SHUT_RDWR)  # The relay's next write gets a reset.

    def wait_for_cells(self, count):
        deadline = time.monotonic() + 30
        while len(self.starts_ms) < count:
            if time.monotonic() > deadline:
                sys.exit("the cells stopped")
            time.sleep(0.005)

    def sleep_until(self, cell, before_ms):
        self.wait_for_cells(min(cell - 1, 5))
        due_ms = min(self.starts_ms) + cell * self.pace_ms
        time.sleep(max(0, (due_ms - before_ms) / 1e3 - time.time()))

    def lateness_ms(self, first, last):
        return max(self.starts_ms[first - 1 : last]) - statistics.median(self.starts_ms)


# Has a session on a new relay, whose memory is all still to be touched, and returns its callers.
def run(flags, pace_ms, cells, act):
    relay = subprocess.Popen(
        [sys.argv[1], "--listen", "127.0.0.1:0", *flags.split()],
        env={"TOKENS": "ann:ann-0123456789abcdef,bob:bob-0123456789abcdef"},
        stdout=subprocess.PIPE,
        stderr=subprocess.DEVNULL,
    )
    try:
        port = int(relay.stdout.readline().split(b":")[-1])
        ann, bob = Caller(port, "ann", "bob", pace_ms), Caller(port, "bob", "ann", pace_ms)
        act(ann, bob)
        bob.wait_for_cells(cells)
        return ann, bob
    finally:
        relay.kill()
        relay.wait()


# A run in four may be spoiled by the machine.
def is_punctual(title, figures):
    figures = sorted(figures)
    passes = figures[len(figures) * 3 // 4 - 1] < LIMIT_MS
    print("ok  " if passes else "LATE", title + ":", *(f"{ms:.2f}" for ms in figures), flush=True)
    return passes


def burst_just_before_a_cell(empties, before_ms):
    def act(ann, _bob):
        ann.send(EMPTY * empties + LARGEST[:-1])
        ann.sleep_until(4, before_ms)
        ann.socket.sendall(b"x" + EMPTY * 15_000)

    runs = [run("", 200, 6, act) for _ in range(RUNS)]
    figures = [max(caller.lateness_ms(4, 4) for caller in callers) for callers in runs]
    return is_punctual(f"{empties} empty messages, and a burst {before_ms} ms before", figures)


def latest_cells(pace_ms, from_ann):
    def act(ann, _bob):
        ann.sleep_until(100, -0.1)
        ann.send(from_ann)

    flags = f"--pace {pace_ms}ms --interval 100s"
    return [run(flags, pace_ms, 200, act)[1].lateness_ms(101, 200) for _ in range(RUNS)]


def largest_message_at_the_fastest_pace():
    silent = statistics.median(latest_cells(1, b""))
    return is_punctual("1 MiB at a pace of 1 ms", [ms - silent for ms in latest_cells(1, LARGEST)])


# Each caller has sent all but the end of a large stream. They complete it around the time that the
# relay stops reading for a cell, and ann may then hang up. Buffers grow at powers of two.
def drawn_burst(seed, pace_ms):
    rng = random.Random(seed)
    streams = []
    for _ in range(2):
        size = rng.choice([0, 0, 1, 100, 1 << 19])
        count = max(1, (1 << rng.choice([16, 19, 20, 20])) // (4 + size) - rng.choice([2, 500]))
        first = message(size) * count + rng.choice([b"", LARGEST, LARGEST])
        last = rng.choice([EMPTY * 15_000, EMPTY * 250_000, LARGEST * 2, b"\xff" * 4])
        streams.append((first[:-1], first[-1:] + last))
    before_ms, hangs_up = rng.uniform(2.9, 4.5), rng.random() < 0.3
    cell = 150 // pace_ms + 3

    def act(ann, bob):
        for caller, (first, _) in zip((ann, bob), streams):
            caller.send(first)
        ann.sleep_until(cell, before_ms)
        for caller, (_, last) in zip((ann, bob), streams):
            caller.send(last)
        if hangs_up:
            time.sleep(0.001)
            ann.hang_up()

    runs = [run(f"--pace {pace_ms}ms --interval 100s", pace_ms, cell + 5, act) for _ in range(RUNS)]
    figures = [bob.lateness_ms(cell, cell + 2) for _, bob in runs]
    return is_punctual(f"burst {seed} at a pace of {pace_ms} ms", figures)


results = [
    burst_just_before_a_cell(empties, before_ms)
    for empties in (131_000, 0)
    for before_ms in (1, 3, 4, 6, 10)
]
results.append(largest_message_at_the_fastest_pace())
results += [drawn_burst(seed, [5, 50][seed % 2]) for seed in range(24)]
sys.exit(0 if all(results) else 1)
