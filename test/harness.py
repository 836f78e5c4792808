"""What the scripts share: the built server, its clients, and regions too large to list.

This has no #! line, so the test runner doesn't run it. That runner sets PROGRAM and PORT.
"""
import math
import os
import socket
import subprocess
from collections import namedtuple
from concurrent.futures import ThreadPoolExecutor
from contextlib import contextmanager
from fractions import Fraction
from functools import partial
from pathlib import Path

PORT = int(os.environ["PORT"])
REGIONS = ["german", "french", "italian", "romansh"]

# One region's claims in one portfolio. With a portfolio of None, its SNAPSHOT has no IN.
Holding = namedtuple("Holding", "region portfolio")

# A connection that's answering its questions, and a future for the refusal that stops it.
Answering = namedtuple("Answering", "client refusal")


# ## The server


def token(role):
    return f"{role}-0123456789abcdef"


@contextmanager
def running_server(max_files=None, **more_settings):
    """Gives the server's process, and a pool for clients, which end when the server does."""
    settings = {
        "REGION_TOKENS": ",".join(f"{region}:{token(region)}" for region in REGIONS),
        "ANALYST_TOKENS": f"ann:{token('analyst')}",
        **more_settings,
    }
    command = [os.environ["PROGRAM"], "--listen", f"127.0.0.1:{PORT}"]
    if max_files:
        command = ["sh", "-c", f'ulimit -n {max_files} && exec "$@"', "sh", *command]
    server = subprocess.Popen(command, env=os.environ | settings, stdout=subprocess.PIPE)
    with ThreadPoolExecutor(50) as pool:
        try:
            assert server.stdout.readline().startswith(b"listening on")
            yield server, pool
        finally:
            server.kill()
            server.wait()


def cpu_ticks(server):
    """Returns the processor time that the server has spent in its own code, in clock ticks."""
    # In proc(5), that's field 14, utime. Field 2 is a name in parentheses, which may have spaces.
    from_field_3 = Path(f"/proc/{server.pid}/stat").read_text().rsplit(")")[-1].split()
    return int(from_field_3[14 - 3])


# ## Clients


class Client:
    def __init__(self, role):
        self.stream = socket.create_connection(("127.0.0.1", PORT), timeout=90).makefile("rw")
        assert self.request("HELLO", role, token(role)) == ["OK"]

    def send(self, *words):
        self.stream.write(" ".join(map(str, words)) + "\n")
        self.stream.flush()

    def request(self, *words):
        """Returns the words of the reply's first line."""
        self.send(*words)
        return self.stream.readline().split()

    def fix(self, snapshot, size, portfolio=None):
        ending = ["IN", portfolio] if portfolio else []
        assert self.request("SNAPSHOT", snapshot, size, *ending) == ["OK"]

    def find(self, targets, portfolios=()):
        """Returns the lines of the result, each as a list of words."""
        lines = [self.request("FIND", *targets, *(["IN", *portfolios] if portfolios else []))]
        assert lines[0][0] == "CLAIMS", lines
        while lines[-1] != ["END"]:
            lines.append(self.stream.readline().split())
            assert lines[-1], "the result was cut short"
        return lines


def holdings(portfolios=()):
    """Returns those of a FIND in these portfolios, or of one with no IN, in its result's order."""
    return [Holding(region, portfolio) for portfolio in portfolios or [None] for region in REGIONS]


def start_region(pool, holding, snapshot, size, count_below):
    """Fixes a snapshot on a new connection, which answers until it's refused or the server ends."""
    client = Client(holding.region)
    client.fix(snapshot, size, holding.portfolio)
    return Answering(client, pool.submit(answer_truthfully, client, count_below))


def answer_truthfully(client, count_below):
    """Returns the refusal that stops it."""
    while True:
        reply = client.request("NEXT")
        if reply[:1] == ["BELOW"]:
            reply = client.request("ANSWER", reply[1], *(count_below(int(it)) for it in reply[2:]))
        if reply not in (["OK"], ["IDLE"]):
            return reply


def count_under(amounts, portfolios):
    """Has the regions count under all of these amounts, in FINDs of 200."""
    analyst = Client("analyst")
    for first in range(0, len(amounts), 200):
        analyst.find([f"under:{amount}" for amount in amounts[first : first + 200]], portfolios)


def check_percentiles(lines, percents, total, amount_at, counts_below):
    expected = []
    for percent in percents:
        rank = max(math.ceil(Fraction(percent) * total / 100), 1)
        amount = amount_at(rank)
        words = ["PERCENTILE", percent, "amount", amount, "rank", rank]
        words += ["below", *counts_below(amount), "through", *counts_below(amount + 1)]
        expected.append([str(word) for word in words])
    assert [line for line in lines if line[0] == "PERCENTILE"] == expected


def check_amounts(amounts, portfolios, counts_below):
    expected = []
    for amount in amounts:
        counts = counts_below(amount)
        words = ["UNDER", amount, "claims", sum(counts), "below", *counts]
        expected.append([str(word) for word in words])
    lines = Client("analyst").find([f"under:{amount}" for amount in amounts], portfolios)
    assert [line for line in lines if line[0] == "UNDER"] == expected


# ## Snapshots of a trillion claims


def spread_below(i, amount):
    """Snapshot i has a claim at 1,000 n + i for every n below a trillion, which fills the range."""
    return (amount - i + 999) // 1000


def start_spread(pool, chosen_holdings):
    return [
        start_region(pool, holding, "spread", 10**12, partial(spread_below, i))
        for i, holding in enumerate(chosen_holdings)
    ]


def find_in_spread(hundredths, portfolios=()):
    """Asks for these percentiles, in hundredths, and checks the result."""
    count = len(holdings(portfolios))
    percents = [f"{number / 100:g}" for number in hundredths]
    check_percentiles(
        Client("analyst").find(percents, portfolios),
        percents,
        count * 10**12,
        lambda rank: (rank - 1) // count * 1000 + (rank - 1) % count,
        lambda amount: [spread_below(i, amount) for i in range(count)],
    )
