#!/usr/bin/env python3
# Runs the built program against a room of racks with every kind of harmonics, and compares the
# whole report with a plain model of the rules in README.md. An argument sets the number of racks.
import asyncio
import cmath
import math
import random
import sys
from decimal import ROUND_HALF_UP, Decimal

from harness import PHASE_NAMES, Row, listed_card, listed_rack
from harness import phases_response, start_card, survey_in_background

RACK_COUNT = int(sys.argv[1]) if len(sys.argv) > 1 else 12_000
CARD_COUNT = 100
OPTION_THD = 30.5
STATUSES = ["OVER", "SUSPECT", "ok", "INCOMPLETE"]
rng = random.Random(1)


def random_current(most_amps):
    return {"amps": round(rng.uniform(0, most_amps), 3), "degrees": rng.randint(-720, 720)}


def random_phase(most_amps, usual_kind):
    phase = random_current(most_amps)
    kind = usual_kind if rng.random() < 0.9 else rng.choice(["list", "thd", "null", "bad"])
    if kind == "list":
        orders = rng.choice([[], [3], [9, 5, 3], [3, 7], range(2, 64)])
        phase["harmonics"] = [{"order": n, **random_current(most_amps * 2 / n)} for n in orders]
    if kind == "thd" or rng.random() < 0.1:
        phase["thd_percent"] = round(rng.uniform(0, rng.choice([60, 520])), 2)
    if kind == "null":
        phase["harmonics"] = None
    if kind == "bad":
        phase["harmonics"] = [{"order": n, **random_current(1)} for n in [3, rng.choice([1, 3, 64])]]
    return phase


def random_rack(name):
    """Returns the rack's entry in the inventory, and its card's answer."""
    most_amps = rng.choice([0.05, 20, 20, 20, 1_000_000])
    listing = listed_rack(name, rating=rng.choice([16, 30, most_amps]))
    if rng.random() < 0.3:
        listing["assumed_thd_percent"] = rng.choice([0, 12.5, 500])

    kind = rng.choice(["list", "list", "thd", "nothing"])
    names = [name for name in PHASE_NAMES if rng.random() > 0.02]
    return listing, {name: random_phase(most_amps, kind) for name in names}


# ## The model, whose currents are whole hundredths of an amp


def scaled(number, scale=100):
    return int((Decimal(str(number)) * scale).to_integral_value(ROUND_HALF_UP))


def rss(parts):
    square = sum(part * part for part in parts)
    return math.isqrt(square - 1) + 1 if square else 0


def divide_up(a, b):
    return -(-a // b)


def phasor_sum(currents):
    return sum(cmath.rect(scaled(c["amps"]), math.radians(c["degrees"] % 360)) for c in currents)


def thd_current(phase, thd):
    return divide_up(scaled(phase["amps"]) * scaled(thd, 10), 1000)


def harmonics_of(phase, assumed):
    """Returns the source, and the harmonic current or None."""
    if (listed := phase.get("harmonics")) is not None:
        orders = [entry["order"] for entry in listed]
        if len(set(orders)) < len(orders) or not all(2 <= order <= 63 for order in orders):
            return "unreadable", None
        current = rss(scaled(entry["amps"]) for entry in listed)
        thd = phase.get("thd_percent")
        if thd is not None and thd <= 500 and thd_current(phase, thd) - current > 20:
            return "short", thd_current(phase, thd)
        return "list", current

    thd = phase.get("thd_percent", assumed)
    if thd > 500:
        return "unreadable", None
    source = "thd" if "thd_percent" in phase else "assumed"
    return source, thd_current(phase, thd)


def amps_cell(hundredths):
    return "?" if hundredths is None else f"{hundredths / 100:.2f}"


def modeled_row(listing, phases):
    """Returns the key that ranks the rack, and its cells but for the rank and FUNDAMENTAL's angle."""
    name, rating = listing["name"], scaled(listing["neutral_rating_amps"])
    assumed = listing.get("assumed_thd_percent", OPTION_THD)
    sources, currents, phase_cells = [], [], []
    for phase in map(phases.get, PHASE_NAMES):
        if phase is None:
            phase_cells.append("missing")
            continue
        source, current = harmonics_of(phase, assumed)
        sources.append(source)
        currents.append(current)
        rms = rss([scaled(phase["amps"]), current or 0])
        phase_cells.append(f"{amps_cell(rms)}@{phase['degrees'] % 360:.1f}")

    if len(phases) < 3:
        return (3, 0), [name, "INCOMPLETE", "-", amps_cell(rating), "-", "-", "-", *phase_cells]

    neutral = fundamental = round(abs(phasor_sum(phases.values())))
    if set(sources) <= {"list", "short"}:
        by_order = {}
        for phase in phases.values():
            for entry in phase["harmonics"]:
                by_order.setdefault(entry["order"], []).append(entry)
        sums = [round(abs(phasor_sum(entries))) for entries in by_order.values()]
        neutral = rss([fundamental, *sums])

    if sources == ["list"] * 3:
        worst = neutral
    else:
        worst = None if None in currents else rss([fundamental, sum(currents)])

    load = divide_up(neutral * 1000, rating)
    if neutral > rating:
        key = (0, -load)
    elif worst is None:
        key = (1, -math.inf)
    elif worst > rating:
        key = (1, -divide_up(worst * 1000, rating))
    else:
        key = (2, -load)

    caveats = {
        "unreadable": "harmonics can't be read",
        "assumed": f"{assumed:.1f}% THD assumed",
        "thd": "THD only",
        "short": "THD exceeds its list",
    }
    caveat = [words for source, words in caveats.items() if source in sources][:1]
    amps_cells = map(amps_cell, [rating, neutral, worst, fundamental])
    return key, [name, STATUSES[key[0]], f"{load / 10:.1f}%", *amps_cells, *phase_cells, *caveat]


def check_report(report, racks):
    modeled = [cells for _, cells in sorted((modeled_row(*r) for r in racks), key=lambda r: r[0])]
    for number, (row, cells) in enumerate(zip(report.rows, modeled, strict=True), start=1):
        expected = Row("-" if row.status == "INCOMPLETE" else str(number), *cells)
        amps, *_ = row.fundamental.split("@")  # request_limits_and_sums.py checks the angle.
        assert row._replace(fundamental=amps) == expected, (row, expected)

    counts = {status: sum(cells[1] == status for cells in modeled) for status in STATUSES}
    assert all(counts.values()), counts
    in_words = ", ".join(f"{count} {status.lower()}" for status, count in counts.items())
    assert report.summary == f"{len(racks)} racks: {in_words}.", report.summary


async def main():
    racks = [random_rack(f"R{n}") for n in range(RACK_COUNT)]
    unasked = {listing["name"]: phases for listing, phases in racks}

    per_card = divide_up(RACK_COUNT, CARD_COUNT)
    cards = []
    for n in range(CARD_COUNT):
        address = await start_card(lambda rack: phases_response(unasked.pop(rack)))
        listings = [listing for listing, _ in racks[n * per_card : (n + 1) * per_card]]
        cards.append(listed_card(address, listings, limit=100, window_seconds=0.1))

    report = await survey_in_background(
        cards, "--assume-thd", str(OPTION_THD), exit_code=1, timeout_seconds=120
    )
    check_report(report, racks)


asyncio.run(main())
