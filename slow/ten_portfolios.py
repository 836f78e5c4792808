#!/usr/bin/env python3
"""test/history.py with ten portfolios of four trillion claims, which takes minutes.

    stet build && PROGRAM=tmp/main PORT=7400 slow/ten_portfolios.py
"""
import sys
from pathlib import Path

sys.path.insert(0, str(Path(__file__).resolve().parent.parent / "test"))
from history import HISTORIES, cost_after, nothing

fresh = cost_after(nothing, 10)
for history in HISTORIES:
    cost = cost_after(history, 10)
    assert cost.finds_seconds <= 3 * fresh.finds_seconds
    assert cost.median_seconds <= 3 * fresh.median_seconds
