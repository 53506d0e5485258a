#!/usr/bin/env python3
# Runs the built program against many cards on real sockets. The cards count what they receive, and
# Python's complex numbers give the expected neutrals. An argument sets the number of cards.
import asyncio
import cmath
import json
import math
import os
import random
import sys
import time

CARD_COUNT = int(sys.argv[1]) if len(sys.argv) > 1 else 400
WINDOW_SECONDS = 0.5
PHASES = ["L1", "L2", "L3"]
rng = random.Random(1)


class Card:
    def __init__(self, number):
        self.limit = rng.randint(1, 4)
        self.limit_in_force = self.limit
        self.busy_from = rng.choice([1, 2, math.inf])
        self.arrivals = []
        self.excess_requests = 0
        self.racks = {f"R{number}-{n}": random_phases() for n in range(5)}

    async def serve(self, reader, writer):
        request = await reader.readuntil(b"\r\n\r\n")
        now = time.monotonic()
        self.arrivals.append(now)
        if sum(now - at < WINDOW_SECONDS for at in self.arrivals) > self.limit_in_force:
            self.excess_requests += 1

        header = ""
        if len(self.arrivals) >= self.busy_from:
            self.limit_in_force = max(self.limit // 2, 1)
            header = f"X-RateLimit-Limit: {self.limit_in_force}\r\n"

        body = json.dumps(self.racks[request.split()[1].decode().removeprefix("/racks/")])
        writer.write(f"HTTP/1.1 200 OK\r\n{header}Content-Length: {len(body)}\r\n\r\n{body}".encode())
        await writer.drain()
        writer.close()


def random_phases():
    return {
        phase: {"amps": round(rng.uniform(0, 40), 2), "degrees": rng.uniform(-720, 720)}
        for phase in PHASES
        if rng.random() > 0.05
    }


def check_report(report, racks):
    rows = [line.split() for line in report.splitlines()[1:-3]]
    assert sorted(row[1] for row in rows) == sorted(racks)

    loads = []
    for row in rows:
        _, name, status, load, _, neutral, worst, fundamental = row[:8]
        phases = racks[name]
        if len(phases) < 3:
            assert (status, load, neutral, worst, fundamental) == ("INCOMPLETE", *"----"), row
            assert [cell == "missing" for cell in row[8:]] == [p not in phases for p in PHASES], row
            loads.append(-1)
            continue

        total = sum(cmath.rect(p["amps"], math.radians(p["degrees"])) for p in phases.values())
        amps, degrees = map(float, fundamental.split("@"))
        assert float(neutral) == float(worst) == amps, row
        assert abs(amps - abs(total)) < 0.00501, (row, total)
        assert abs(math.remainder(degrees - math.degrees(cmath.phase(total)), 360)) < 0.0501, row
        assert all(0 <= float(cell.split("@")[1]) < 360 for cell in row[7:11]), row
        assert status == ("OVER" if amps > 32 else "ok"), row
        loads.append(float(load.removesuffix("%")))

    assert loads == sorted(loads, reverse=True)


async def main():
    cards = [Card(number) for number in range(CARD_COUNT)]
    servers = [await asyncio.start_server(card.serve, "127.0.0.1", 0) for card in cards]
    listed = [
        {
            "url": f"http://127.0.0.1:{server.sockets[0].getsockname()[1]}",
            "request_limit": card.limit,
            "window_seconds": WINDOW_SECONDS,
            "racks": [{"name": name, "neutral_rating_amps": 32} for name in card.racks],
        }
        for card, server in zip(cards, servers)
    ]
    with open("inventory.json", "w") as file:
        json.dump({"cards": listed}, file)

    survey = await asyncio.create_subprocess_exec(
        os.environ["PROGRAM"], "inventory.json", stdout=asyncio.subprocess.PIPE
    )
    try:
        report, _ = await asyncio.wait_for(survey.communicate(), 60)
    finally:
        if survey.returncode is None:
            survey.kill()

    assert survey.returncode == 1, survey.returncode
    assert not any(card.excess_requests for card in cards)
    check_report(report.decode(), {name: p for card in cards for name, p in card.racks.items()})


asyncio.run(main())
