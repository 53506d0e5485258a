#!/usr/bin/env python3
# Runs the built program against many cards on real sockets. The cards count what they receive, and
# Python's complex numbers give the expected neutrals. An argument sets the number of cards.
import asyncio
import cmath
import math
import random
import sys
import time

from harness import PHASE_NAMES, listed_card, listed_rack
from harness import phases_response, start_card, survey_in_background

CARD_COUNT = int(sys.argv[1]) if len(sys.argv) > 1 else 400
WINDOW_SECONDS = 0.5
rng = random.Random(1)


class Card:
    def __init__(self, number):
        self.limit = rng.randint(1, 4)
        self.limit_in_force = self.limit
        self.busy_from = rng.choice([1, 2, math.inf])
        self.arrivals = []
        self.excess_requests = 0
        self.racks = {f"R{number}-{n}": random_phases() for n in range(5)}

    async def start(self):
        """Returns the card's entry in the inventory."""
        racks = [listed_rack(name) for name in self.racks]
        return listed_card(await start_card(self.respond), racks, self.limit, WINDOW_SECONDS)

    def respond(self, rack):
        now = time.monotonic()
        self.arrivals.append(now)
        if sum(now - at < WINDOW_SECONDS for at in self.arrivals) > self.limit_in_force:
            self.excess_requests += 1

        headers = []
        if len(self.arrivals) >= self.busy_from:
            self.limit_in_force = max(self.limit // 2, 1)
            headers = [f"X-RateLimit-Limit: {self.limit_in_force}"]

        return phases_response(self.racks[rack], headers)


def random_phases():
    return {
        phase: {"amps": round(rng.uniform(0, 40), 2), "degrees": rng.uniform(-720, 720)}
        for phase in PHASE_NAMES
        if rng.random() > 0.05
    }


def check_report(report, racks):
    assert sorted(row.rack for row in report.rows) == sorted(racks)

    loads = []
    for row in report.rows:
        phases = racks[row.rack]
        phase_cells = [row.l1, row.l2, row.l3]
        if len(phases) < 3:
            assert row.status == "INCOMPLETE" and row.note is None, row
            assert row.load == row.neutral == row.worst == row.fundamental == "-", row
            is_missing = [name not in phases for name in PHASE_NAMES]
            assert [cell == "missing" for cell in phase_cells] == is_missing, row
            loads.append(-1)
            continue

        total = sum(cmath.rect(p["amps"], math.radians(p["degrees"])) for p in phases.values())
        amps, degrees = map(float, row.fundamental.split("@"))
        assert float(row.neutral) == float(row.worst) == amps, row
        assert abs(amps - abs(total)) < 0.00501, (row, total)
        assert abs(math.remainder(degrees - math.degrees(cmath.phase(total)), 360)) < 0.0501, row
        angles = [float(cell.split("@")[1]) for cell in [row.fundamental, *phase_cells]]
        assert all(0 <= angle < 360 for angle in angles), row
        assert row.status == ("OVER" if amps > 32 else "ok"), row
        loads.append(float(row.load.removesuffix("%")))

    assert loads == sorted(loads, reverse=True)


async def main():
    cards = [Card(number) for number in range(CARD_COUNT)]
    listed = [await card.start() for card in cards]
    report = await survey_in_background(listed, exit_code=1, timeout_seconds=60)
    assert not any(card.excess_requests for card in cards)
    check_report(report, {name: p for card in cards for name, p in card.racks.items()})


asyncio.run(main())
