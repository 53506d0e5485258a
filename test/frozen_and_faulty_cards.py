#!/usr/bin/env python3
# Runs the built program against cards that freeze, are switched off or join their headers, all in
# one survey on real sockets. While a card is frozen, the kernel queues its requests for it, even
# those that a proxy has given up on.
import select
import socket
import threading
import time

from harness import ANY_PHASES, listed_card, listed_rack, rack_asked_for, response, survey

NOT_REACHED = "not asked, because the card couldn't be reached"
STOPPED = "not asked, because the card stopped answering"
HUNG_UP = (
    "the server may have handled the request, "
    "but the connection was closed or reset without a response"
)
CLOSED = "the card is accepting no requests"


class Card:
    def __init__(self, name, racks, limit=1, headers=()):
        self.racks = [f"{name}-{n}" for n in range(racks)]
        self.limit = limit
        self.headers = headers
        self.read_times = []
        self.socket = socket.socket()
        self.socket.bind(("127.0.0.1", 0))

    def address(self):
        return self.socket.getsockname()

    def listing(self):
        racks = [listed_rack(name) for name in self.racks]
        return listed_card(self.address(), racks, self.limit, window_seconds=1)

    def start(self, frozen_seconds=0):
        self.socket.listen()
        threading.Thread(target=self.serve, args=[frozen_seconds], daemon=True).start()

    def serve(self, frozen_seconds):
        time.sleep(frozen_seconds)
        while True:
            with self.read_request() as connection:
                connection.sendall(response(ANY_PHASES, self.headers))

    def read_request(self):
        connection, _ = self.socket.accept()
        assert rack_asked_for(connection.recv(4096)) in self.racks
        self.read_times.append(time.monotonic())
        return connection

    def read_all_waiting(self):
        while select.select([self.socket], [], [], 0)[0]:
            self.read_request().close()

    def gaps(self):
        return [later - earlier for earlier, later in zip(self.read_times, self.read_times[1:])]


class ProxiedCard(Card):
    """A frozen card, whose proxy gives up after 5 s. With no status, the proxy hangs up."""

    def __init__(self, status):
        super().__init__(f"proxied-{status}", racks=3)
        self.status = status
        self.socket.listen()
        self.proxy = socket.create_server(("127.0.0.1", 0))
        threading.Thread(target=self.forward, daemon=True).start()

    def address(self):
        return self.proxy.getsockname()

    def forward(self):
        while True:
            connection, _ = self.proxy.accept()
            with connection, socket.create_connection(self.socket.getsockname()) as upstream:
                upstream.sendall(connection.recv(4096))
                time.sleep(5)
                if self.status:
                    connection.sendall(response(b"", status=self.status))


frozen = Card("frozen", racks=3)
never_wakes = Card("never", racks=3)
switched_off = Card("off", racks=8)
closing = Card("closing", racks=4, limit=5, headers=["X-RateLimit-Limit: 0, 0"])
pausing = Card("pausing", racks=2, limit=5, headers=["Retry-After: 1, 3"])
proxied = [ProxiedCard(status) for status in [504, 502, 503, None]]
cards = [frozen, never_wakes, switched_off, closing, pausing, *proxied]

frozen.start(frozen_seconds=15)
never_wakes.socket.listen()
closing.start()
pausing.start()
report = survey([card.listing() for card in cards], exit_code=3, timeout_seconds=90)
for card in [never_wakes, *proxied]:
    card.read_all_waiting()

requests = [len(card.read_times) for card in cards]
assert requests == [3, 1, 0, 1, 2, 1, 1, 1, 1], requests
assert min(frozen.gaps()) >= 1 and min(pausing.gaps()) >= 3

# Each rack's reason, or its status if it's complete.
said = {row.rack: row.note if row.status == "INCOMPLETE" else row.status for row in report.rows}
assert [[said[name] for name in card.racks] for card in cards] == [
    ["ok"] * 3,
    ["no response in time"] + [STOPPED] * 2,
    ["not sent, because the connection failed: connection refused"] + [NOT_REACHED] * 7,
    ["ok"] + [CLOSED] * 3,
    ["ok"] * 2,
    ["the card answered with status 504"] + [STOPPED] * 2,
    ["the card answered with status 502"] + [STOPPED] * 2,
    ["the card answered with status 503"] + [STOPPED] * 2,
    [HUNG_UP] + [STOPPED] * 2,
], said
