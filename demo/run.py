#!/usr/bin/env python3
# Usage: demo/run.py PROGRAM
# Simulates the two cards of inventory.json for as long as it takes to survey them once.
import http.server
import json
import pathlib
import subprocess
import sys
import threading

USUAL_PORT, BUSY_PORT = 8701, 8702


def phase(amps, degrees, **more):
    return {"amps": amps, "degrees": degrees, **more}


def listing(third, fifth):
    """Takes the (amps, degrees) of two harmonics."""
    return [{"order": 3, **phase(*third)}, {"order": 5, **phase(*fifth)}]


RACKS = {
    # The load is balanced, but its third harmonics are in step. The fifths nearly cancel.
    "A01": {
        "L1": phase(15.8, -4, harmonics=listing((11.9, 168), (6.3, -20))),
        "L2": phase(16.1, -125, harmonics=listing((12.2, 165), (6.5, 95))),
        "L3": phase(15.5, 117, harmonics=listing((11.6, 171), (6.1, -135))),
    },
    "A02": {"L1": phase(29.4, -8), "L2": phase(6.2, -131), "L3": phase(4.9, 112)},
    "A03": {"L1": phase(21.0, -5), "L3": phase(18.3, 115)},
    "B01": {
        "L1": phase(14.2, -12, thd_percent=38),
        "L2": phase(13.6, -118, thd_percent=41.5),
        "L3": phase(2.1, 121, thd_percent=12),
    },
    "B02": {"L1": phase(8.0, 0), "L2": phase(11.5, -123), "L3": phase(7.4, 109)},
}


class Card(http.server.BaseHTTPRequestHandler):
    def do_GET(self):
        phases = RACKS.get(self.path.removeprefix("/racks/"))
        if phases is None:
            return self.send_error(404)

        body = json.dumps(phases)
        self.send_response(200)
        if self.server.server_port == BUSY_PORT:
            self.send_header("X-RateLimit-Limit", "1")
        self.send_header("Content-Length", str(len(body)))
        self.end_headers()
        self.wfile.write(body.encode())

    def log_message(self, *_):
        pass


for port in USUAL_PORT, BUSY_PORT:
    server = http.server.HTTPServer(("127.0.0.1", port), Card)
    threading.Thread(target=server.serve_forever, daemon=True).start()

inventory = pathlib.Path(__file__).with_name("inventory.json")
sys.exit(subprocess.run([sys.argv[1], inventory]).returncode)
