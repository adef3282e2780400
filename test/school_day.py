#!/usr/bin/env python3
"""Plans a large picture day with the built program, and checks the JSON that it prints against the
spec's rules, with none of the program's own code."""
import json
import os
import random
import subprocess
from collections import Counter
from fractions import Fraction
from itertools import combinations

SIZES = [(2, 3), (2.5, 3.5), (3.5, 5), (4, 6), (5, 7), (8, 10), (10, 8), (10, 13), (16, 20)]
WIDTH, HEIGHT, MARGIN, GAP, INSET = 12, 18, Fraction(1, 4), Fraction(1, 8), Fraction(1, 8)
ROUNDING = Fraction(1, 500)  # Crops are reported to a thousandth of a pixel.


def make_job(rng):
    photos, orders = {}, {}
    for number in map(str, range(900)):
        faces = [
            dict(x=rng.randint(0, 3000), y=rng.randint(0, 4800), width=1000, height=1200)
            for _ in range(rng.choice([1, 1, 1, 2, 3]))
        ]
        photos[number] = dict(id=number, family=number, width=4000, height=6000, faces=faces)
        prints = [
            dict(photo=number, width=width, height=height, quantity=rng.randint(1, 6))
            for width, height in rng.sample(SIZES, rng.randint(1, 4))
        ]
        orders[number] = dict(id=number, family=number, sealed=rng.random() < 0.3, prints=prints)
    return photos, orders


def run(photos, orders):
    paper = dict(unit="inches", width=WIDTH, height=HEIGHT, edge_margin=float(MARGIN),
                 gap=float(GAP), safe_inset=float(INSET))
    files = dict(paper=paper, photos=list(photos.values()), orders=list(orders.values()))
    for name, contents in files.items():
        with open(name, "w") as file:
            json.dump(contents, file)
    done = subprocess.run([os.environ["PROGRAM"], "--json", *files], capture_output=True)
    assert done.returncode == 1, done.stderr
    return done.stdout


def check_crop(placed, photo):
    crop = placed["crop"]
    scale = crop["width"] / placed["width"]
    assert abs(crop["height"] / placed["height"] - scale) <= ROUNDING, placed
    for start, size in [("x", "width"), ("y", "height")]:
        assert 0 <= crop[start] and crop[start] + crop[size] <= photo[size] + ROUNDING, placed
        low = crop[start] + INSET * scale - ROUNDING
        high = crop[start] + crop[size] - INSET * scale + ROUNDING
        assert all(low <= f[start] and f[start] + f[size] <= high for f in photo["faces"]), placed


def footprint(placed):
    across, down = placed["width"], placed["height"]
    across, down = {0: (across, down), 90: (down, across)}[placed["rotation"]]
    return placed["x"], placed["y"], placed["x"] + across, placed["y"] + down


def check_sheet(sheet, photos, orders):
    boxes = [footprint(placed) for placed in sheet["prints"]]
    for left, top, right, bottom in boxes:
        assert MARGIN <= min(left, top, WIDTH - right, HEIGHT - bottom), sheet
    for a, b in combinations(boxes, 2):
        assert GAP <= max(b[0] - a[2], a[0] - b[2], b[1] - a[3], a[1] - b[3]), sheet
    for placed in sheet["prints"]:
        check_crop(placed, photos[placed["photo"]])
        sealed_for = placed["order"] if orders[placed["order"]]["sealed"] else None
        assert sheet.get("sealed_for") == sealed_for, sheet
    waste = WIDTH * HEIGHT - sum(placed["width"] * placed["height"] for placed in sheet["prints"])
    assert sheet["waste"]["area"] == waste, sheet


def key(order, line):
    return order, line["photo"], Fraction(line["width"]), Fraction(line["height"])


photos, orders = make_job(random.Random(1))
output = run(photos, orders)
assert run(photos, orders) == output, "the same job got two plans"
plan = json.loads(output, parse_float=Fraction)
for sheet in plan["sheets"]:
    check_sheet(sheet, photos, orders)

ordered = {key(o["id"], line): line["quantity"] for o in orders.values() for line in o["prints"]}
printed = Counter(key(p["order"], p) for sheet in plan["sheets"] for p in sheet["prints"])
held = {key(line["order"], line): line["quantity"] for line in plan["held_back"]}
assert not held.keys() & printed.keys() and {**held, **printed} == ordered
assert {line["reason"] for line in plan["held_back"]} == {"too_large", "no_safe_crop"}

totals = plan["totals"]
assert (totals["prints"], totals["held_back"]) == (sum(printed.values()), sum(held.values()))
assert totals["waste"]["area"] == sum(sheet["waste"]["area"] for sheet in plan["sheets"])
assert totals["sheets"] <= 1903, "the packing got worse"
