#!/usr/bin/env python3
# Runs the built program with --recheck on real sockets, against cards that leave out phases or are
# restarting. Its report has to match a plain survey of cards that give the final answers at once.
# An argument sets the number of racks.
import asyncio
import random
import socket
import sys
import time

from harness import PHASE_NAMES, listed_card, listed_rack
from harness import phases_response, start_card, survey_in_background

RACK_COUNT = int(sys.argv[1]) if len(sys.argv) > 1 else 5_000
CARD_COUNT = 50
WAIT_SECONDS = 2
rng = random.Random(1)


def random_phases(chance_of_each):
    return {
        phase: {"amps": rng.randint(0, 40), "degrees": rng.randint(0, 359), "thd_percent": 10}
        for phase in PHASE_NAMES
        if rng.random() < chance_of_each
    }


class Rack:
    def __init__(self, is_restarting):
        first = {} if is_restarting else random_phases(0.8)
        second = random_phases(1 if is_restarting else 0.8)
        self.is_rechecked = len(first) < 3
        self.final = second if self.is_rechecked and len(second) == 3 else first
        self.answers = [second] if is_restarting else [first, second][: 1 + self.is_rechecked]
        self.asked_at = []


class Card:
    def __init__(self, name, rack_count, limit=20, window=0.1, is_restarting=False):
        self.racks = {f"{name}-{n}": Rack(is_restarting) for n in range(rack_count)}
        self.limit, self.window, self.is_restarting = limit, window, is_restarting
        self.was_asked = asyncio.Event()
        self.socket = socket.socket()
        self.socket.bind(("127.0.0.1", 0))

    def listing(self):
        racks = [listed_rack(name) for name in self.racks]
        return listed_card(self.socket.getsockname(), racks, self.limit, self.window)

    async def start(self):
        await start_card(self.respond, self.socket)

    def respond(self, name):
        rack = self.racks[name]
        rack.asked_at.append(time.monotonic())
        self.was_asked.set()
        return phases_response(rack.answers[len(rack.asked_at) - 1])


async def report_lines(cards, *options):
    listed = [card.listing() for card in cards]
    report = await survey_in_background(listed, *options, exit_code=1, timeout_seconds=120)
    return report.lines


def check_requests(cards):
    first_round, second_round = [], []
    for card in cards:
        times = sorted(at for rack in card.racks.values() for at in rack.asked_at)
        assert all(b - a >= card.window for a, b in zip(times, times[card.limit :]))
        for rack in card.racks.values():
            assert len(rack.asked_at) == len(rack.answers)
            first_round += [] if card.is_restarting else rack.asked_at[:1]
            second_round += rack.asked_at[-1:] if rack.is_rechecked else []

    assert min(second_round) - max(first_round) >= WAIT_SECONDS


async def main():
    # The restarting cards come back when this one is first asked, long after they were given up on.
    slow = Card("slow", 1, limit=1, window=5)
    cards = [slow] + [
        Card(f"R{n}", RACK_COUNT // CARD_COUNT, is_restarting=n % 5 == 0) for n in range(CARD_COUNT)
    ]
    racks = [rack for card in cards for rack in card.racks.values()]

    await asyncio.gather(*(card.start() for card in cards if not card.is_restarting))
    running = asyncio.create_task(report_lines(cards, "--recheck", str(WAIT_SECONDS)))
    await asyncio.wait_for(slow.was_asked.wait(), 60)
    await asyncio.gather(*(card.start() for card in cards if card.is_restarting))
    report = await running
    check_requests(cards)

    for rack in racks:
        rack.answers, rack.asked_at = [rack.final], []
    *table_and_summary, legend = await report_lines(cards)

    completed = [len(rack.final) == 3 for rack in racks if rack.is_rechecked]
    line = f"Recheck: {sum(completed)} of {len(completed)} completed."
    assert report == [*table_and_summary, line, legend], report[-3:]


asyncio.run(main())
