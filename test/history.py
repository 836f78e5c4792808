#!/usr/bin/env python3
"""FINDs take at most three times as long as on a fresh server, whatever was asked for before.

This has one large portfolio, and goes by the server's own time, since other scripts run beside it.
slow/ten_portfolios.py has ten, goes by the clock, and times the median in motor too.
"""
import bisect
import random
import time
from collections import namedtuple
from functools import partial

from harness import Client, count_under, cpu_ticks, find_in_spread, holdings, running_server
from harness import start_region, start_spread

SEARCHED = 8 * 10**13  # The timed FINDs end below this amount.
MOST_AMOUNTS = 460_000  # These leave just enough of a snapshot's counts for those FINDs.

Cost = namedtuple("Cost", "finds_seconds median_seconds ticks")


def nothing(_portfolios):
    pass


def higher_percentiles(portfolios):
    for first in range(1_001, 10_001, 200):
        find_in_spread(range(first, first + 200), portfolios)


def amounts_among_the_searches(portfolios):
    count_under(random.Random(1).sample(range(SEARCHED), MOST_AMOUNTS), portfolios)


def runs_of_amounts(portfolios):
    """Each run rises or falls from anywhere, by steps of any size."""
    rng = random.Random(2)
    for _ in range(MOST_AMOUNTS // 20_000):
        first, step = rng.randrange(10**13, 9 * 10**14), rng.choice([1, -1]) * 10 ** rng.randrange(9)
        count_under(range(first, first + 20_000 * step, step), portfolios)


def seconds_for(work, *arguments):
    started = time.monotonic()
    work(*arguments)
    return time.monotonic() - started


def find_motor_median():
    assert ["MEDIAN", "499951.5"] in Client("analyst").find(["median"], ["motor"])


def cost_after(history, portfolio_count, motor_amounts=()):
    """Four analysts ask for percentiles 0.01 to 8, and a second later a fifth for motor's median."""
    with running_server(STET_MEMORY=f"{600 * (portfolio_count + 1)}M") as (server, pool):
        portfolios = [f"p{i}" for i in range(portfolio_count)]
        start_spread(pool, holdings(portfolios))
        for i, holding in enumerate(holdings(["motor"])):
            claims = range(i, 10**6, 100)
            start_region(pool, holding, "q4", len(claims), partial(bisect.bisect_left, claims))

        history(portfolios)
        count_under(motor_amounts, ["motor"])
        before = cpu_ticks(server)
        finds = [
            pool.submit(seconds_for, find_in_spread, range(first, first + 200), portfolios)
            for first in range(1, 801, 200)
        ]
        time.sleep(1)
        median_seconds = seconds_for(find_motor_median)
        cost = Cost(max(it.result() for it in finds), median_seconds, cpu_ticks(server) - before)
    print(f"after {history.__name__}: {cost}", flush=True)
    return cost


def main():
    fresh = cost_after(nothing, 1)
    for history in [higher_percentiles, amounts_among_the_searches, runs_of_amounts]:
        # The machine's load can change meanwhile, so a fresh server is timed before and after.
        before, cost, fresh = fresh, cost_after(history, 1), cost_after(nothing, 1)
        assert cost.ticks <= 3 * max(before.ticks, fresh.ticks)


if __name__ == "__main__":
    main()
