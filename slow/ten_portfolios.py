#!/usr/bin/env python3
"""test/history.py with ten portfolios of four trillion claims, which takes minutes.

    stet build && PROGRAM=tmp/main PORT=7400 slow/ten_portfolios.py
"""
import sys
from pathlib import Path

sys.path.insert(0, str(Path(__file__).resolve().parent.parent / "test"))
from history import amounts_among_the_searches, cost_after, higher_percentiles, nothing
from history import runs_of_amounts

fresh = cost_after(nothing, 10)
for history, motor_amounts in [
    (higher_percentiles, ()),
    (amounts_among_the_searches, range(999_900, 509_900, -1)),
    (runs_of_amounts, range(490_000)),
]:
    cost = cost_after(history, 10, motor_amounts)
    assert cost.finds_seconds <= 3 * fresh.finds_seconds
    assert cost.median_seconds <= 3 * fresh.median_seconds
