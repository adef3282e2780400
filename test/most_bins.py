#!/usr/bin/env python3
"""Fills the most bins that a paper file may give, and then gives each order a batch of its own."""
import json
import os
import subprocess

ORDERS, BINS = 50_001, 10_000


def packing_list(batch_of):
    """The cells of each row. Nine prints fill a sheet, and each order has one."""
    prints = [dict(photo="p", width=4, height=6, quantity=1)]
    files = dict(
        paper=dict(unit="inches", width=12, height=18, edge_margin=0, gap=0, safe_inset=0,
                   bins=BINS),
        photos=[dict(id="p", width=400, height=600, faces=[])],
        orders=[
            dict(id=str(number), family="f", batch=batch_of(number), sealed=False, prints=prints)
            for number in range(1, ORDERS + 1)
        ],
    )
    for name, contents in files.items():
        with open(name, "w") as file:
            json.dump(contents, file)
    plan = subprocess.check_output([os.environ["PROGRAM"], "--packing-list", *files], text=True)
    return [row.split() for row in plan.split("\n\n")[-2].splitlines()[2:]]


rows = packing_list(lambda _: "all")
assert len(rows) == ORDERS
assert rows[BINS - 1] == "all 10000 f no 1 10000 1 0 1112".split()
assert rows[BINS] == "all 10001 f no 2 1 1 0 1113".split()
assert rows[-1] == "all 50001 f no 6 1 1 0 5561".split()

assert packing_list(str) == [f"{n} {n} f no {n} 1 1 0 {n}".split() for n in range(1, ORDERS + 1)]
