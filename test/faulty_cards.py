#!/usr/bin/env python3
# Runs the built program against cards that freeze, are switched off or join their headers, all in
# one survey on real sockets. While a card is frozen, the kernel queues its requests for it, even
# those that a proxy has given up on.
import json
import os
import select
import socket
import subprocess
import threading
import time

PHASES = json.dumps({phase: {"amps": 1, "degrees": 0} for phase in ["L1", "L2", "L3"]})
NOT_REACHED = "not asked, because the card couldn't be reached"
STOPPED = "not asked, because the card stopped answering"
HUNG_UP = (
    "the server may have handled the request, "
    "but the connection was closed or reset without a response"
)
CLOSED = "the card is accepting no requests"


class Card:
    def __init__(self, name, racks, limit=1, header=""):
        self.racks = [f"{name}-{n}" for n in range(racks)]
        self.limit = limit
        self.header = header
        self.read_times = []
        self.socket = socket.socket()
        self.socket.bind(("127.0.0.1", 0))

    def listing(self):
        return {
            "url": f"http://127.0.0.1:{self.socket.getsockname()[1]}",
            "request_limit": self.limit,
            "window_seconds": 1,
            "racks": [{"name": name, "neutral_rating_amps": 32} for name in self.racks],
        }

    def start(self, frozen_seconds=0):
        self.socket.listen()
        threading.Thread(target=self.serve, args=[frozen_seconds], daemon=True).start()

    def serve(self, frozen_seconds):
        time.sleep(frozen_seconds)
        while True:
            head = f"HTTP/1.1 200 OK\r\n{self.header}Content-Length: {len(PHASES)}\r\n\r\n"
            with self.read_request() as connection:
                connection.sendall((head + PHASES).encode())

    def read_request(self):
        connection, _ = self.socket.accept()
        assert connection.recv(4096).startswith(b"GET /racks/")
        self.read_times.append(time.monotonic())
        return connection

    def read_all_waiting(self):
        while select.select([self.socket], [], [], 0)[0]:
            self.read_request().close()

    def gaps(self):
        return [later - earlier for earlier, later in zip(self.read_times, self.read_times[1:])]


class ProxiedCard(Card):
    """A frozen card, whose proxy gives up after 5 s. With no status, the proxy hangs up."""

    def __init__(self, status):
        super().__init__(f"proxied-{status}", racks=3)
        self.status = status
        self.socket.listen()
        self.proxy = socket.create_server(("127.0.0.1", 0))
        threading.Thread(target=self.forward, daemon=True).start()

    def listing(self):
        return {**super().listing(), "url": f"http://127.0.0.1:{self.proxy.getsockname()[1]}"}

    def forward(self):
        while True:
            connection, _ = self.proxy.accept()
            with connection, socket.create_connection(self.socket.getsockname()) as upstream:
                upstream.sendall(connection.recv(4096))
                time.sleep(5)
                if self.status:
                    head = f"HTTP/1.1 {self.status} X\r\nContent-Length: 0\r\n\r\n"
                    connection.sendall(head.encode())


frozen = Card("frozen", racks=3)
never_wakes = Card("never", racks=3)
switched_off = Card("off", racks=8)
closing = Card("closing", racks=4, limit=5, header="X-RateLimit-Limit: 0, 0\r\n")
pausing = Card("pausing", racks=2, limit=5, header="Retry-After: 1, 3\r\n")
proxied = [ProxiedCard(status) for status in [504, 502, 503, None]]
cards = [frozen, never_wakes, switched_off, closing, pausing, *proxied]

with open("inventory.json", "w") as file:
    json.dump({"cards": [card.listing() for card in cards]}, file)

frozen.start(frozen_seconds=15)
never_wakes.socket.listen()
closing.start()
pausing.start()
survey = subprocess.run(
    [os.environ["PROGRAM"], "inventory.json"], capture_output=True, text=True, timeout=90
)
for card in [never_wakes, *proxied]:
    card.read_all_waiting()

requests = [len(card.read_times) for card in cards]
assert requests == [3, 1, 0, 1, 2, 1, 1, 1, 1], requests
assert min(frozen.gaps()) >= 1 and min(pausing.gaps()) >= 3

# Each rack's reason, or its status if it's complete.
rows = [line.split(maxsplit=11) for line in survey.stdout.splitlines()[1:-3]]
said = {row[1]: row[11] if row[2] == "INCOMPLETE" else row[2] for row in rows}
assert survey.returncode == 3 and len(rows) == sum(len(card.racks) for card in cards), survey
assert [[said[name] for name in card.racks] for card in cards] == [
    ["ok"] * 3,
    ["no response in time"] + [STOPPED] * 2,
    ["not sent, because the connection failed: connection refused"] + [NOT_REACHED] * 7,
    ["ok"] + [CLOSED] * 3,
    ["ok"] * 2,
    ["the card answered with status 504"] + [STOPPED] * 2,
    ["the card answered with status 502"] + [STOPPED] * 2,
    ["the card answered with status 503"] + [STOPPED] * 2,
    [HUNG_UP] + [STOPPED] * 2,
], survey.stdout
