#!/usr/bin/env python3
# Runs the built program with --recheck on real sockets, against cards that leave out phases or are
# restarting. Its report has to match a plain survey of cards that give the final answers at once.
# An argument sets the number of racks.
import asyncio
import json
import os
import random
import socket
import sys
import time

RACK_COUNT = int(sys.argv[1]) if len(sys.argv) > 1 else 5_000
CARD_COUNT = 50
WAIT_SECONDS = 2
rng = random.Random(1)


def random_phases(chance_of_each):
    return {
        phase: {"amps": rng.randint(0, 40), "degrees": rng.randint(0, 359), "thd_percent": 10}
        for phase in ["L1", "L2", "L3"]
        if rng.random() < chance_of_each
    }


class Rack:
    def __init__(self, is_restarting):
        first = {} if is_restarting else random_phases(0.8)
        second = random_phases(1 if is_restarting else 0.8)
        self.is_rechecked = len(first) < 3
        self.final = second if self.is_rechecked and len(second) == 3 else first
        self.answers = [second] if is_restarting else [first, second][: 1 + self.is_rechecked]
        self.asked_at = []


class Card:
    def __init__(self, name, rack_count, limit=20, window=0.1, is_restarting=False):
        self.racks = {f"{name}-{n}": Rack(is_restarting) for n in range(rack_count)}
        self.limit, self.window, self.is_restarting = limit, window, is_restarting
        self.was_asked = asyncio.Event()
        self.socket = socket.socket()
        self.socket.bind(("127.0.0.1", 0))

    def listing(self):
        return {
            "url": f"http://127.0.0.1:{self.socket.getsockname()[1]}",
            "request_limit": self.limit,
            "window_seconds": self.window,
            "racks": [{"name": name, "neutral_rating_amps": 32} for name in self.racks],
        }

    async def start(self):
        self.server = await asyncio.start_server(self.serve, sock=self.socket)

    async def serve(self, reader, writer):
        request = await reader.readuntil(b"\r\n\r\n")
        rack = self.racks[request.split()[1].decode().removeprefix("/racks/")]
        rack.asked_at.append(time.monotonic())
        self.was_asked.set()
        body = json.dumps(rack.answers[len(rack.asked_at) - 1])
        writer.write(f"HTTP/1.1 200 OK\r\nContent-Length: {len(body)}\r\n\r\n{body}".encode())
        await writer.drain()
        writer.close()


async def survey(*options):
    command = [os.environ["PROGRAM"], *options, "inventory.json"]
    process = await asyncio.create_subprocess_exec(*command, stdout=asyncio.subprocess.PIPE)
    try:
        report, _ = await asyncio.wait_for(process.communicate(), 120)
    finally:
        if process.returncode is None:
            process.kill()

    assert process.returncode == 1, process.returncode
    return report.decode().splitlines()


def check_requests(cards):
    first_round, second_round = [], []
    for card in cards:
        times = sorted(at for rack in card.racks.values() for at in rack.asked_at)
        assert all(b - a >= card.window for a, b in zip(times, times[card.limit :]))
        for rack in card.racks.values():
            assert len(rack.asked_at) == len(rack.answers)
            first_round += [] if card.is_restarting else rack.asked_at[:1]
            second_round += rack.asked_at[-1:] if rack.is_rechecked else []

    assert min(second_round) - max(first_round) >= WAIT_SECONDS


async def main():
    # The restarting cards come back when this one is first asked, long after they were given up on.
    slow = Card("slow", 1, limit=1, window=5)
    cards = [slow] + [
        Card(f"R{n}", RACK_COUNT // CARD_COUNT, is_restarting=n % 5 == 0) for n in range(CARD_COUNT)
    ]
    racks = [rack for card in cards for rack in card.racks.values()]
    with open("inventory.json", "w") as file:
        json.dump({"cards": [card.listing() for card in cards]}, file)

    await asyncio.gather(*(card.start() for card in cards if not card.is_restarting))
    running = asyncio.create_task(survey("--recheck", str(WAIT_SECONDS)))
    await asyncio.wait_for(slow.was_asked.wait(), 60)
    await asyncio.gather(*(card.start() for card in cards if card.is_restarting))
    report = await running
    check_requests(cards)

    for rack in racks:
        rack.answers, rack.asked_at = [rack.final], []
    *table_and_summary, legend = await survey()

    completed = [len(rack.final) == 3 for rack in racks if rack.is_rechecked]
    line = f"Recheck: {sum(completed)} of {len(completed)} completed."
    assert report == [*table_and_summary, line, legend], report[-3:]


asyncio.run(main())
