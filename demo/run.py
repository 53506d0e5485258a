#!/usr/bin/env python3
# Usage: demo/run.py PROGRAM
# Simulates the two cards of inventory.json for as long as it takes to survey them once.
import http.server
import json
import pathlib
import subprocess
import sys
import threading

USUAL_PORT, BUSY_PORT = 8701, 8702

# Each phase is (amps, degrees).
RACKS = {
    "A01": {"L1": (15.8, -4), "L2": (16.1, -125), "L3": (15.5, 117)},
    "A02": {"L1": (29.4, -8), "L2": (6.2, -131), "L3": (4.9, 112)},
    "A03": {"L1": (21.0, -5), "L3": (18.3, 115)},
    "B01": {"L1": (14.2, -12), "L2": (13.6, -118), "L3": (2.1, 121)},
    "B02": {"L1": (8.0, 0), "L2": (11.5, -123), "L3": (7.4, 109)},
}


class Card(http.server.BaseHTTPRequestHandler):
    def do_GET(self):
        phases = RACKS.get(self.path.removeprefix("/racks/"))
        if phases is None:
            return self.send_error(404)

        body = json.dumps({name: {"amps": a, "degrees": d} for name, (a, d) in phases.items()})
        self.send_response(200)
        if self.server.server_port == BUSY_PORT:
            self.send_header("X-RateLimit-Limit", "1")
        self.send_header("Content-Length", str(len(body)))
        self.end_headers()
        self.wfile.write(body.encode())

    def log_message(self, *_):
        pass


for port in USUAL_PORT, BUSY_PORT:
    server = http.server.HTTPServer(("127.0.0.1", port), Card)
    threading.Thread(target=server.serve_forever, daemon=True).start()

inventory = pathlib.Path(__file__).with_name("inventory.json")
sys.exit(subprocess.run([sys.argv[1], inventory]).returncode)
