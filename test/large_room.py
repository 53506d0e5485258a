#!/usr/bin/env python3
# Checks that the built program's work grows in proportion to the room, whatever its shape. It
# compares CPU times, which depend far less on the machine's load than elapsed times do. An argument
# sets the larger number of racks.
import json
import os
import resource
import selectors
import socket
import subprocess
import sys
import threading

LARGE = int(sys.argv[1]) if len(sys.argv) > 1 else 12_000
GROWTH = 8

# Work that grew with the square of the room would take 64 times as long.
MOST_SLOWDOWN = 3 * GROWTH

PHASES = json.dumps({phase: {"amps": 1, "degrees": 0} for phase in ["L1", "L2", "L3"]})


def loopback(number):
    return f"127.{1 + number // 62_500}.{number // 250 % 250}.{1 + number % 250}"


def card(address, racks):
    return {
        "url": f"http://{address}",
        "request_limit": 1_000_000,
        "window_seconds": 0.1,
        "racks": [{"name": f"R{n}", "neutral_rating_amps": 30} for n in racks],
    }


def children_cpu_seconds():
    usage = resource.getrusage(resource.RUSAGE_CHILDREN)
    return usage.ru_utime + usage.ru_stime


def cpu_seconds(cards, options, row_text):
    with open("inventory.json", "w") as file:
        json.dump({"cards": cards}, file)

    before = children_cpu_seconds()
    command = [os.environ["PROGRAM"], *options, "inventory.json"]
    survey = subprocess.run(command, capture_output=True, text=True, timeout=120)
    assert survey.stdout.count(row_text) == sum(len(card["racks"]) for card in cards), survey.stderr
    return children_cpu_seconds() - before


def grows_in_proportion(name, room, row_text, options=()):
    small, large = (cpu_seconds(room(n), options, row_text) for n in [LARGE // GROWTH, LARGE])
    print(f"{name}: {small:.2f} s, and {large:.2f} s for {GROWTH} times as many")
    return large <= small * MOST_SLOWDOWN


def refusing_cards(count):
    return [card(f"{loopback(n)}:1", [n]) for n in range(count)]


def answering_cards(count):
    return [card(f"{loopback(n)}:{port}", [n]) for n in range(count)]


def one_answering_card(count):
    return [card(f"{loopback(0)}:{port}", range(count))]


def serve():
    while True:
        for key, _ in listeners.select():
            with key.fileobj.accept()[0] as connection:
                connection.recv(4096)
                head = f"HTTP/1.1 200 OK\r\nContent-Length: {len(PHASES)}\r\n\r\n"
                connection.sendall((head + PHASES).encode())


# Each card listens at a loopback address of its own, and all at one port.
listeners = selectors.DefaultSelector()
port = 0
try:
    _, most_files = resource.getrlimit(resource.RLIMIT_NOFILE)
    resource.setrlimit(resource.RLIMIT_NOFILE, (LARGE + 500, most_files))
    for number in range(LARGE):
        listener = socket.create_server((loopback(number), port))
        port = listener.getsockname()[1]
        listeners.register(listener, selectors.EVENT_READ)
except (OSError, ValueError) as error:
    with open(os.environ["SKIP_FILE"], "w") as file:
        file.write(f"This machine can't listen at {LARGE} loopback addresses: {error}")
    sys.exit()

threading.Thread(target=serve, daemon=True).start()
results = [
    grows_in_proportion("refusing cards", refusing_cards, "connection refused"),
    grows_in_proportion("rechecked cards", refusing_cards, "connection refused", ["--recheck", "0"]),
    grows_in_proportion("answering cards", answering_cards, "THD assumed"),
    grows_in_proportion("racks on one card", one_answering_card, "THD assumed"),
]
assert all(results)
