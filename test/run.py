#!/usr/bin/env python3
"""Runs the built server over real sockets, with a million claims and with the largest sizes."""
import bisect
import os
import random
import socket
import statistics
import subprocess
import sys
import time
from concurrent.futures import ThreadPoolExecutor, as_completed
from contextlib import ExitStack, contextmanager
from fractions import Fraction
from pathlib import Path

from harness import PORT, REGIONS, Client, check_amounts, check_percentiles, count_under, cpu_ticks
from harness import find_in_spread, holdings, running_server, spread_below, start_region
from harness import start_spread, token

DEMO_REGION = Path(__file__).resolve().parent.parent / "demo" / "region.py"


# ## The sample regions


@contextmanager
def child_processes():
    children = []
    try:
        yield children
    finally:
        for child in children:
            child.kill()
            child.wait()


def start_demo_region(children, region, claims, *arguments, stderr=None):
    command = [sys.executable, DEMO_REGION, f"127.0.0.1:{PORT}", region, *arguments]
    settings = {"TOKEN": token(region)}
    child = subprocess.Popen(command, stdin=subprocess.PIPE, stderr=stderr, env=settings)
    children.append(child)
    child.stdin.write(" ".join(map(str, claims)).encode())
    child.stdin.close()
    return child


def check_with_demo_regions(snapshot, claims, percents, children, portfolios=()):
    """There are four lists of claims for each portfolio, or just four for main."""
    for (region, portfolio), own in zip(holdings(portfolios), claims):
        arguments = [snapshot, portfolio] if portfolio else [snapshot]
        start_demo_region(children, region, own, *arguments)

    def counts_below(amount):
        return [bisect.bisect_left(own, amount) for own in claims]

    check_amounts([50_000, -50, 0, 10**15 - 1, 1 - 10**15], portfolios, counts_below)
    everything = sorted(sum(claims, []))
    lines = Client("analyst").find(["median", *percents], portfolios)
    assert Fraction(dict(line[:2] for line in lines[:-1])["MEDIAN"]) == statistics.median(everything)
    check_percentiles(
        lines,
        percents,
        len(everything),
        lambda rank: everything[rank - 1],
        counts_below,
    )


def million_claims(children):
    rng = random.Random(1)
    claims = [
        sorted(int(rng.lognormvariate(11 + i / 4, 1.5)) for _ in range(size))
        for i, size in enumerate([700_000, 240_000, 55_000, 5_000])
    ]
    percents = [str(percent) for percent in range(101)] + ["99.5", "99.99"]
    check_with_demo_regions("million", claims, percents, children)


def recoveries_and_placeholders(children):
    """Most claims are negative, and the smallest and the largest are beyond the range."""
    rng = random.Random(2)
    claims = [[rng.randrange(-(10**15) + 1, 10**14) for _ in range(1_000)] for _ in REGIONS]
    claims[0].append(-(10**15))
    claims[3].append(10**30)
    claims = [sorted(own) for own in claims]
    check_with_demo_regions("recoveries", claims, [str(n) for n in range(1, 100)], children)
    assert Client("analyst").request("FIND", 0, 50, 100) == ["ERR", "range", "german", "romansh"]


def two_portfolios(children):
    """The regions also have claims in main, which have no part in the result."""
    rng = random.Random(3)
    claims = [sorted(rng.randrange(-(10**i), 10**7) for _ in range(500 * i)) for i in range(8)]
    check_with_demo_regions("q4", claims, ["0", "75", "100"], children, ["motor", "health"])


def corrected_claim(children):
    """The README's first example, whose regions are then restarted."""

    def median():
        return next(line[1] for line in Client("analyst").find(["median"]) if line[0] == "MEDIAN")

    claims = [[12000, 250000, 48050, 990000], [31000, 75025], [18000, 1500000, 64000], [52500]]
    german, _, _, romansh = [
        start_demo_region(children, region, own, "2026-q4") for region, own in zip(REGIONS, claims)
    ]
    assert median() == "58250"

    # Only the restarted region can give this count.
    german.kill()
    start_demo_region(children, "german", claims[0][::-1], "2026-q4")
    check_amounts([500_000], (), lambda _: [3, 2, 2, 1])

    romansh.kill()
    for region, own in [("romansh", [525000]), ("german", [12001, 249999, 48050, 990000])]:
        refused = start_demo_region(children, region, own, "2026-q4", stderr=subprocess.PIPE)
        assert refused.wait(20) == 1
        assert refused.stderr.read().decode() == f"{region}: SNAPSHOT was refused: contradiction\n"

    start_demo_region(children, "romansh", [525000], "2026-q4b")
    deadline = time.monotonic() + 20
    while median() == "58250" and time.monotonic() < deadline:
        time.sleep(0.05)
    assert median() == "69512.5"


# ## The largest sizes


def largest_sizes(pool):
    """Four trillion claims, and as many percentiles at once as the server allows."""
    start_spread(pool, holdings())
    list(pool.map(find_in_spread, [range(first, 10_001, 50) for first in range(10, 51, 10)]))


def largest_combined(pool):
    """Forty trillion claims in ten portfolios, and as many percentiles as one FIND allows."""
    portfolios = [f"p{i}" for i in range(10)]
    start_spread(pool, holdings(portfolios))
    find_in_spread(range(50, 10_001, 50), portfolios)
    return portfolios


def most_amounts(portfolios):
    """As many amounts at once as the server allows, among those forty trillion claims."""

    def counts_below(amount):
        return [spread_below(i, amount) for i in range(40)]

    amounts = random.Random(4).sample(range(10**15), 1_000)
    batches = [amounts[first::5] for first in range(5)]
    with ThreadPoolExecutor(5) as analysts:
        list(analysts.map(lambda batch: check_amounts(batch, portfolios, counts_below), batches))


def full_snapshots(pool):
    """Each region has a claim at every amount from 0 up, and gives all of its 500,000 counts."""
    asked = []

    def count_below(amount):
        asked.append(amount)
        return amount

    regions = [start_region(pool, it, "q4", 10**12, count_below) for it in holdings(["motor"])]
    count_under(range(1, 500_001), ["motor"])

    analyst = Client("analyst")
    full = [f"motor/{region}" for region in REGIONS]
    assert analyst.request("FIND under:500001 IN motor") == ["ERR", "full", *full]
    assert "UNDER 7 claims 28 below 7 7 7 7".split() in analyst.find(["under:7"], ["motor"])
    assert len(asked) == 4 * 500_000 and not any(it.refusal.done() for it in regions)

    Client("german").fix("q4b", 10**12, "motor")
    assert analyst.request("FIND under:500001 IN motor") == ["ERR", "full", *full[1:]]


# ## Clients that stop sending


def half_closed_analyst():
    """It has to wait for new rounds after it stops sending, as a client fed by a pipe does."""
    with socket.create_connection(("127.0.0.1", PORT), timeout=90) as analyst:
        analyst.sendall(f"HELLO analyst {token('analyst')}\nFIND 12.34\n".encode())
        analyst.shutdown(socket.SHUT_WR)
        reply = analyst.makefile().read()
    assert "PERCENTILE 12.34 amount 123399999999003 " in reply and reply.endswith("END\n"), reply


def unfinished_line():
    """An ANSWER that the end of the input cuts short isn't a request, so it gets no reply."""
    with socket.create_connection(("127.0.0.1", PORT), timeout=90) as region:
        region.sendall(f"HELLO german {token('german')}\nANSWER spread 12".encode())
        region.shutdown(socket.SHUT_WR)
        reply = region.makefile().read()
    assert reply == "OK\n", reply


# ## Shortages


def short_of_memory(pool, regions_with_claims):
    """Asks for more and more percentiles, until a region's answer doesn't fit.

    With fewer regions that have claims, each one's counts take a larger share of the memory.
    """
    regions = start_spread(pool, holdings()[:regions_with_claims])
    for holding in holdings()[regions_with_claims:]:
        regions.append(start_region(pool, holding, "empty", 0, lambda _: 0))
    clients = {region.refusal: region.client for region in regions}

    analyst = Client("analyst")
    median = analyst.find(["median"])
    pool.submit(find_every_percentile)
    stopped = next(as_completed(clients, timeout=120))
    assert stopped.result() == ["ERR", "busy"]

    # The region is still connected and still owes its counts, and what was known isn't lost.
    assert clients[stopped].request("NEXT")[0] == "BELOW"
    assert analyst.find(["median"]) == median

    # The change that was stopped doesn't hold up the next one.
    clients[stopped].fix("later", 0)


def find_every_percentile():
    analyst = Client("analyst")
    for first in range(0, 10_000, 200):
        analyst.find([f"{number / 100:g}" for number in range(first, first + 200)])


def short_of_connections(max_files):
    """Callers sign in until one is turned away, and those that got in are still served."""
    region = Client("german")
    with ExitStack() as callers:
        for _ in range(max_files):
            caller = callers.enter_context(socket.create_connection(("127.0.0.1", PORT), 90))
            caller.sendall(f"HELLO analyst {token('analyst')}\n".encode())
            reply = caller.makefile().readline()
            if reply != "OK\n":
                break
        assert reply == "ERR busy\n", reply
        region.fix("monday", 5)


# ## Speed beside other callers


def beside_stuck_finds(server, portfolios):
    """FINDs that took long searches to get stuck don't slow one that shares a portfolio."""

    def cpu_ticks_for(hundredths):
        before = cpu_ticks(server)
        find_in_spread(hundredths, portfolios[:1])
        return cpu_ticks(server) - before

    alone = cpu_ticks_for(range(13, 10_000, 50))

    # This ends the snapshot's connection, and then brings its counts back with nobody to add more.
    silent = Client("german")
    silent.fix("other", 0, portfolios[-1])
    time.sleep(1)
    silent.fix("spread", 10**12, portfolios[-1])

    # All but the last of these targets are known.
    words = ["FIND", *(halves / 2 for halves in range(1, 160)), 99.77, "IN", *portfolios]
    analysts = [Client("analyst") for _ in range(5)]
    for analyst in analysts:
        analyst.send(*words)
    assert silent.request("NEXT")[0] == "BELOW"

    beside = cpu_ticks_for(range(37, 10_000, 50))
    assert beside < 4 * alone + 100, f"{beside} ticks beside stuck FINDs, {alone} alone"


def cpu_seconds_beside(waiting_count):
    """The server's time for 1,000 percentiles, while connections of an empty region wait."""
    before = os.times().children_user
    with running_server() as (_, pool):
        waiting = [Client("romansh") for _ in range(waiting_count)]
        for client in waiting:
            client.fix("empty", 0)
            client.send("NEXT")  # An empty snapshot is never asked anything, so this just waits.
        start_spread(pool, holdings()[:3])

        batches = [[tenths / 10 for tenths in range(first, 1_000, 5)] for first in range(5)]
        list(pool.map(lambda percents: Client("analyst").find(percents), batches))
    return os.times().children_user - before


def main():
    started = time.monotonic()
    with running_server(), child_processes() as children:
        corrected_claim(children)

    with running_server(), child_processes() as children:
        recoveries_and_placeholders(children)
        two_portfolios(children)

    with running_server() as (server, pool):
        with child_processes() as children:
            million_claims(children)
        largest_sizes(pool)
        half_closed_analyst()
        unfinished_line()
        server.terminate()
        assert server.wait(10) == 0

    with running_server() as (server, pool):
        portfolios = largest_combined(pool)
        most_amounts(portfolios)
        beside_stuck_finds(server, portfolios)

    with running_server() as (_, pool):
        full_snapshots(pool)

    for regions_with_claims in [1, 2, 3, 4]:
        with running_server(STET_MEMORY="16M") as (_, pool):
            short_of_memory(pool, regions_with_claims)

    with running_server(max_files=128):
        short_of_connections(128)

    alone, crowded = cpu_seconds_beside(1), cpu_seconds_beside(200)
    assert crowded < 4 * alone, f"{crowded:.1f} s beside 200 connections, {alone:.1f} s beside one"
    print(f"done in {time.monotonic() - started:.1f} s")


if __name__ == "__main__":
    main()
