"""What the scripts share: the built server, its clients, and regions too large to list.

This has no #! line, so the test runner doesn't run it. That runner sets PROGRAM and PORT.
"""
import math
import os
import socket
import subprocess
from concurrent.futures import ThreadPoolExecutor
from contextlib import contextmanager
from fractions import Fraction
from pathlib import Path

PORT = int(os.environ["PORT"])
REGIONS = ["german", "french", "italian", "romansh"]


# ## The server


def token(role):
    return f"{role}-0123456789abcdef"


@contextmanager
def running_server(max_files=None, **more_settings):
    """Gives the server's process, and a pool for clients, which end when the server does."""
    settings = {
        "REGION_TOKENS": ",".join(f"{region}:{token(region)}" for region in REGIONS),
        "ANALYST_TOKENS": f"ann:{token('analyst')}",
        **more_settings,
    }
    command = [os.environ["PROGRAM"], "--listen", f"127.0.0.1:{PORT}"]
    if max_files:
        command = ["sh", "-c", f'ulimit -n {max_files} && exec "$@"', "sh", *command]
    server = subprocess.Popen(command, env=os.environ | settings, stdout=subprocess.PIPE)
    with ThreadPoolExecutor(50) as pool:
        try:
            assert server.stdout.readline().startswith(b"listening on")
            yield server, pool
        finally:
            server.kill()
            server.wait()


def cpu_ticks(server):
    return int(Path(f"/proc/{server.pid}/stat").read_text().rsplit(")")[-1].split()[11])


# ## Clients


class Client:
    def __init__(self, role):
        self.stream = socket.create_connection(("127.0.0.1", PORT), timeout=90).makefile("rw")
        assert self.request("HELLO", role, token(role)) == ["OK"]

    def request(self, *words):
        self.stream.write(" ".join(map(str, words)) + "\n")
        self.stream.flush()
        return self.stream.readline().split()

    def find(self, targets, portfolios=()):
        """Returns the lines of the result, each as a list of words."""
        lines = [self.request("FIND", *targets, *(["IN", *portfolios] if portfolios else []))]
        assert lines[0][0] == "CLAIMS", lines
        while lines[-1] != ["END"]:
            lines.append(self.stream.readline().split())
            assert lines[-1], "the result was cut short"
        return lines


def answer_truthfully(client, count_below):
    """Returns the refusal that stops it."""
    while True:
        reply = client.request("NEXT")
        if reply[:1] == ["BELOW"]:
            reply = client.request("ANSWER", reply[1], *(count_below(int(it)) for it in reply[2:]))
        if reply not in (["OK"], ["IDLE"]):
            return reply


def count_under(amounts, portfolios):
    analyst = Client("analyst")
    for first in range(0, len(amounts), 200):
        analyst.find([f"under:{amount}" for amount in amounts[first : first + 200]], portfolios)


def check_percentiles(lines, percents, total, amount_at, counts_below):
    expected = []
    for percent in percents:
        rank = max(math.ceil(Fraction(percent) * total / 100), 1)
        amount = amount_at(rank)
        words = ["PERCENTILE", percent, "amount", amount, "rank", rank]
        words += ["below", *counts_below(amount), "through", *counts_below(amount + 1)]
        expected.append([str(word) for word in words])
    assert [line for line in lines if line[0] == "PERCENTILE"] == expected


def check_amounts(amounts, portfolios, counts_below):
    expected = []
    for amount in amounts:
        counts = counts_below(amount)
        words = ["UNDER", amount, "claims", sum(counts), "below", *counts]
        expected.append([str(word) for word in words])
    lines = Client("analyst").find([f"under:{amount}" for amount in amounts], portfolios)
    assert [line for line in lines if line[0] == "UNDER"] == expected


# ## Snapshots of a trillion claims


def spread_below(region, amount):
    """Region i has a claim at 1,000 n + i for every n below a trillion, which fills the range."""
    return (amount - region + 999) // 1000


def answer_for_spread(region, client):
    return answer_truthfully(client, lambda amount: spread_below(region, amount))


def fix_spread(pool, portfolio_count):
    """Returns the portfolios, whose regions then answer until the server ends."""
    portfolios = [f"p{i}" for i in range(portfolio_count)]
    for i in range(4 * portfolio_count):
        client = Client(REGIONS[i % 4])
        assert client.request("SNAPSHOT", "spread", 10**12, "IN", portfolios[i // 4]) == ["OK"]
        pool.submit(answer_for_spread, i, client)
    return portfolios


def find_in_spread(hundredths, portfolios=()):
    count = 4 * max(len(portfolios), 1)
    percents = [f"{number / 100:g}" for number in hundredths]
    check_percentiles(
        Client("analyst").find(percents, portfolios),
        percents,
        count * 10**12,
        lambda rank: (rank - 1) // count * 1000 + (rank - 1) % count,
        lambda amount: [spread_below(region, amount) for region in range(count)],
    )
