#!/usr/bin/env python3
# Checks that the built program's work grows in proportion to the room. It compares CPU times, which
# depend far less on the machine's load than elapsed times do. An argument sets the larger size.
import json
import os
import resource
import socket
import subprocess
import sys

LARGE = int(sys.argv[1]) if len(sys.argv) > 1 else 12_000
GROWTH = 8

# Work that grew with the square of the room would take 64 times as long.
MOST_SLOWDOWN = 3 * GROWTH


def loopback(number):
    return f"127.{1 + number // 62_500}.{number // 250 % 250}.{1 + number % 250}"


def card(address, racks):
    return {
        "url": f"http://{address}",
        "request_limit": 1_000_000,
        "window_seconds": 0.1,
        "racks": [{"name": f"R{n}", "neutral_rating_amps": 30} for n in racks],
    }


def children_cpu_seconds():
    usage = resource.getrusage(resource.RUSAGE_CHILDREN)
    return usage.ru_utime + usage.ru_stime


def cpu_seconds(cards, options, row_text):
    with open("inventory.json", "w") as file:
        json.dump({"cards": cards}, file)

    before = children_cpu_seconds()
    command = [os.environ["PROGRAM"], *options, "inventory.json"]
    survey = subprocess.run(command, capture_output=True, text=True, timeout=120)
    assert survey.stdout.count(row_text) == sum(len(card["racks"]) for card in cards), survey.stderr
    return children_cpu_seconds() - before


def check_growth(name, room, row_text, options=()):
    small, large = (cpu_seconds(room(n), options, row_text) for n in [LARGE // GROWTH, LARGE])
    print(f"{name}: {small:.2f} s, and {large:.2f} s for {GROWTH} times as many")
    assert large <= small * MOST_SLOWDOWN, name


def refusing_cards(count):
    return [card(f"{loopback(n)}:1", [n]) for n in range(count)]


try:
    socket.create_server((loopback(0), 0)).close()
except OSError:
    with open(os.environ["SKIP_FILE"], "w") as file:
        file.write("This machine has only one loopback address.")
    sys.exit()

check_growth("refusing cards", refusing_cards, "connection refused")
