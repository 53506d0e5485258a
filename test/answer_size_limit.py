#!/usr/bin/env python3
# Runs the built program against answers of the largest size and one byte more, in each way that HTTP
# can mark a body's end. A row has to say which were too large, and which really broke off.
import http.server
import threading

from harness import ANY_PHASES, listed_card, listed_rack, response, survey

LARGEST = 16 * 1024 * 1024


def framed(framing, size):
    body = ANY_PHASES.ljust(size)
    if framing == "chunks":
        chunks = b"%x\r\n%s\r\n0\r\n\r\n" % (size, body)
        return response(chunks, ["Transfer-Encoding: chunked"], has_length=False)
    return response(body, has_length=framing == "length")


# Each rack's response, the end of its row, and how often it's asked for.
racks = {}
for framing in ["length", "chunks", "close"]:
    largest = framed(framing, LARGEST)
    racks[f"{framing}-largest"] = (largest, "0.0% THD assumed", 1)
    racks[f"{framing}-over"] = (framed(framing, LARGEST + 1), "the card's answer is too large", 3)
    if framing != "close":
        racks[f"{framing}-cut"] = (largest[:-100], "the card's answer broke off", 3)

asked_for = []


class Card(http.server.BaseHTTPRequestHandler):
    def do_GET(self):
        name = self.path.removeprefix("/racks/")
        asked_for.append(name)
        try:
            self.wfile.write(racks[name][0])
        except ConnectionError:
            pass  # The survey hangs up once it has seen too much.


server = http.server.HTTPServer(("127.0.0.1", 0), Card)
threading.Thread(target=server.serve_forever, daemon=True).start()
listed = [listed_rack(name) for name in racks]
card = listed_card(server.server_address, listed, limit=100, window_seconds=0.1)
for row in survey([card], exit_code=3, timeout_seconds=90).rows:
    requests = asked_for.count(row.rack)
    assert (row.note, requests) == racks[row.rack][1:], (row, requests)
