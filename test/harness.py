# What the scripts in this folder share: listing cards, answering as a card does, and running the
# built program. It has no #! line, so it isn't run as a script itself.
import asyncio
import collections
import json
import os
import re
import subprocess

PHASE_NAMES = ["L1", "L2", "L3"]

# A complete answer, for a script in which the currents don't matter.
ANY_PHASES = json.dumps({name: {"amps": 1, "degrees": 0} for name in PHASE_NAMES}).encode()


# ## The inventory


def listed_rack(name, rating=32):
    return {"name": name, "neutral_rating_amps": rating}


def listed_card(address, racks, limit, window_seconds):
    """Takes the address as a socket's `getsockname` gives it."""
    host, port = address
    return {
        "url": f"http://{host}:{port}",
        "request_limit": limit,
        "window_seconds": window_seconds,
        "racks": racks,
    }


# ## The cards


def rack_asked_for(request):
    method, path, *_ = request.decode().split()
    assert method == "GET" and path.startswith("/racks/"), request
    return path.removeprefix("/racks/")


def response(body, headers=(), status=200, has_length=True):
    length = [f"Content-Length: {len(body)}"] if has_length else []
    return "\r\n".join([f"HTTP/1.1 {status} X", *headers, *length, "", ""]).encode() + body


def phases_response(phases, headers=()):
    return response(json.dumps(phases).encode(), headers)


async def start_card(respond, sock=None):
    """Answers each request with `respond(rack)`, at a free port unless it's given a socket.
    Returns the address."""

    async def serve(reader, writer):
        writer.write(respond(rack_asked_for(await reader.readuntil(b"\r\n\r\n"))))
        await writer.drain()
        writer.close()

    place = {"sock": sock} if sock else {"host": "127.0.0.1", "port": 0}
    server = await asyncio.start_server(serve, **place)
    return server.sockets[0].getsockname()


# ## The survey

# `note` is the reason or the caveat that some rows end with.
Row = collections.namedtuple(
    "Row", "rank rack status load rating neutral worst fundamental l1 l2 l3 note", defaults=[None]
)


class Report:
    """A heading, the rows, a blank line, the summary, any recheck's line, and the legend."""

    def __init__(self, text):
        self.lines = text.splitlines()
        blank = self.lines.index("")
        self.rows = [Row(*re.split(" {2,}", line.strip())) for line in self.lines[1:blank]]
        self.summary, *self.recheck_lines, _legend = self.lines[blank + 1 :]


def survey(cards, *options, exit_code, timeout_seconds):
    """Surveys these listed cards, and fails unless the program exits in time and with this code."""
    with open("inventory.json", "w") as file:
        json.dump({"cards": cards}, file)

    command = [os.environ["PROGRAM"], *options, "inventory.json"]
    run = subprocess.run(command, capture_output=True, text=True, timeout=timeout_seconds)
    assert run.returncode == exit_code, (run.returncode, run.stderr, run.stdout[-2000:])
    report = Report(run.stdout)
    assert len(report.rows) == sum(len(card["racks"]) for card in cards), report.summary
    assert len(report.recheck_lines) == options.count("--recheck"), report.recheck_lines
    return report


async def survey_in_background(*args, **options):
    """Like `survey`, but the cards of `start_card` go on answering meanwhile."""
    return await asyncio.to_thread(survey, *args, **options)
