#!/usr/bin/env python3
# Runs the built program against answers of the largest size and one byte more, in each way that HTTP
# can mark a body's end. A row has to say which were too large, and which really broke off.
import http.server
import json
import os
import subprocess
import threading

LARGEST = 16 * 1024 * 1024
PHASES = json.dumps({phase: {"amps": 1, "degrees": 0} for phase in ["L1", "L2", "L3"]}).encode()


def response(framing, size):
    body = PHASES.ljust(size)
    return b"HTTP/1.1 200 OK\r\n" + {
        "length": b"Content-Length: %d\r\n\r\n%s" % (size, body),
        "chunks": b"Transfer-Encoding: chunked\r\n\r\n%x\r\n%s\r\n0\r\n\r\n" % (size, body),
        "close": b"\r\n" + body,
    }[framing]


# Each rack's response, the end of its row, and how often it's asked for.
racks = {}
for framing in ["length", "chunks", "close"]:
    largest = response(framing, LARGEST)
    racks[f"{framing}-largest"] = (largest, "0.0% THD assumed", 1)
    racks[f"{framing}-over"] = (response(framing, LARGEST + 1), "the card's answer is too large", 3)
    if framing != "close":
        racks[f"{framing}-cut"] = (largest[:-100], "the card's answer broke off", 3)

asked_for = []


class Card(http.server.BaseHTTPRequestHandler):
    def do_GET(self):
        name = self.path.removeprefix("/racks/")
        asked_for.append(name)
        try:
            self.wfile.write(racks[name][0])
        except ConnectionError:
            pass  # The survey hangs up once it has seen too much.


server = http.server.HTTPServer(("127.0.0.1", 0), Card)
threading.Thread(target=server.serve_forever, daemon=True).start()
card = {
    "url": f"http://127.0.0.1:{server.server_port}",
    "request_limit": 100,
    "window_seconds": 0.1,
    "racks": [{"name": name, "neutral_rating_amps": 32} for name in racks],
}
with open("inventory.json", "w") as file:
    json.dump({"cards": [card]}, file)

survey = subprocess.run(
    [os.environ["PROGRAM"], "inventory.json"], capture_output=True, text=True, timeout=90
)
rows = [line.split(maxsplit=11) for line in survey.stdout.splitlines()[1:-3]]
assert survey.returncode == 3 and len(rows) == len(racks), survey
for _, name, *_, words in rows:
    assert (words, asked_for.count(name)) == racks[name][1:], (name, words, asked_for.count(name))
