#!/usr/bin/env python3
# Checks that the built program's work grows in proportion to the room, whatever its shape. It
# compares CPU times, which depend far less on the machine's load than elapsed times do. An argument
# sets the larger number of racks.
import os
import resource
import selectors
import socket
import sys
import threading

from harness import ANY_PHASES, listed_card, listed_rack, response, survey

LARGE = int(sys.argv[1]) if len(sys.argv) > 1 else 12_000
GROWTH = 8

# Work that grew with the square of the room would take 64 times as long.
MOST_SLOWDOWN = 3 * GROWTH

# How a survey ends: its exit code, and the end of every row.
REFUSED = (3, "connection refused")
READ = (0, "THD assumed")


def loopback(number):
    return f"127.{1 + number // 62_500}.{number // 250 % 250}.{1 + number % 250}"


def card(address, racks):
    listed = [listed_rack(f"R{n}", rating=30) for n in racks]
    return listed_card(address, listed, limit=1_000_000, window_seconds=0.1)


def children_cpu_seconds():
    usage = resource.getrusage(resource.RUSAGE_CHILDREN)
    return usage.ru_utime + usage.ru_stime


def cpu_seconds(cards, options, ending):
    exit_code, note = ending
    before = children_cpu_seconds()
    report = survey(cards, *options, exit_code=exit_code, timeout_seconds=120)
    assert all(row.note.endswith(note) for row in report.rows), report.summary
    return children_cpu_seconds() - before


def grows_in_proportion(name, room, ending, options=()):
    small, large = (cpu_seconds(room(n), options, ending) for n in [LARGE // GROWTH, LARGE])
    print(f"{name}: {small:.2f} s, and {large:.2f} s for {GROWTH} times as many")
    return large <= small * MOST_SLOWDOWN


def refusing_cards(count):
    return [card((loopback(n), 1), [n]) for n in range(count)]


def answering_cards(count):
    return [card((loopback(n), port), [n]) for n in range(count)]


def one_answering_card(count):
    return [card((loopback(0), port), range(count))]


def serve():
    while True:
        for key, _ in listeners.select():
            with key.fileobj.accept()[0] as connection:
                connection.recv(4096)
                connection.sendall(response(ANY_PHASES))


# Each card listens at a loopback address of its own, and all at one port.
listeners = selectors.DefaultSelector()
port = 0
try:
    _, most_files = resource.getrlimit(resource.RLIMIT_NOFILE)
    resource.setrlimit(resource.RLIMIT_NOFILE, (LARGE + 500, most_files))
    for number in range(LARGE):
        listener = socket.create_server((loopback(number), port))
        port = listener.getsockname()[1]
        listeners.register(listener, selectors.EVENT_READ)
except (OSError, ValueError) as error:
    with open(os.environ["SKIP_FILE"], "w") as file:
        file.write(f"This machine can't listen at {LARGE} loopback addresses: {error}")
    sys.exit()

threading.Thread(target=serve, daemon=True).start()
results = [
    grows_in_proportion("refusing cards", refusing_cards, REFUSED),
    grows_in_proportion("rechecked cards", refusing_cards, REFUSED, ["--recheck", "0"]),
    grows_in_proportion("answering cards", answering_cards, READ),
    grows_in_proportion("racks on one card", one_answering_card, READ),
]
assert all(results)
