#!/usr/bin/env python3
"""Plans a large picture day and an untidy one with the built program, and checks the JSON that it
prints against the spec's rules, with none of the program's own code."""
import json
import os
import random
import subprocess
from collections import Counter
from fractions import Fraction
from itertools import combinations, groupby, product

SIZES = [(2, 3), (2.5, 3.5), (3.5, 5), (4, 6), (5, 7), (8, 10), (10, 8), (10, 13), (16, 20)]
WIDTH, HEIGHT, MARGIN, GAP, INSET = 12, 18, Fraction(1, 4), Fraction(1, 8), Fraction(1, 8)
ROUNDING = Fraction(1, 500)  # Crops are reported to a thousandth of a pixel.


def make_job(rng):
    photos, orders = {}, {}
    for number in map(str, range(900)):
        faces = [
            dict(x=rng.randint(0, 3000), y=rng.randint(0, 4800), width=1000, height=1200)
            for _ in range(rng.choice([1, 1, 1, 2, 3]))
        ]
        photos[number] = dict(id=number, family=number, width=4000, height=6000, faces=faces)
        prints = [
            dict(photo=number, width=width, height=height, quantity=rng.randint(1, 6))
            for width, height in rng.sample(SIZES, rng.randint(1, 4))
        ]
        orders[number] = dict(id=number, family=number, sealed=rng.random() < 0.3, prints=prints)
    return photos, orders


def make_untidy_job(rng):
    """Lines repeat, families order several times, and they order class pictures and friends'."""
    families = ["Ames", "ames", "de la Cruz", "Núñez", "李"]
    photos, orders = {}, {}
    for number in range(40):
        width, height = rng.choice([(4000, 6000), (6000, 4000), (2999, 3001)])
        faces = [
            dict(x=near_an_edge(rng, width - 700), y=near_an_edge(rng, height - 900), width=700,
                 height=900)
            for _ in range(rng.choice([0, 1, 1, 1, 2]))
        ]
        owner = dict(family=rng.choice(families)) if number % 4 else {}
        if number % 8 == 0:
            owner = dict(class_picture=True)
        name = f"p{number}"
        photos[name] = dict(id=name, width=width, height=height, faces=faces, **owner)
    for number in map(str, rng.sample(range(1000), 200)):
        family, sealed = rng.choice(families), rng.random() < 0.4
        allowed = [n for n in photos if not sealed or is_marked_for(family, photos[n])]
        prints = []
        for width, height in rng.choices(SIZES + [(17.5, 11.5), (17.75, 4)], k=rng.randint(0, 4)):
            line = dict(photo=rng.choice(allowed), width=width, height=height,
                        quantity=rng.randint(0, 4))
            prints += [line] * rng.choice([1, 1, 2])
        orders[number] = dict(id=number, family=family, sealed=sealed, prints=prints)
    return photos, orders


def is_marked_for(family, photo):
    return photo.get("family") == family or photo.get("class_picture", False)


def near_an_edge(rng, room):
    return rng.choice([rng.randint(0, 150), rng.randint(0, room), room - rng.randint(0, 150)])


def run(photos, orders, floor, bins=0, flags=()):
    paper = dict(unit="inches", width=WIDTH, height=HEIGHT, edge_margin=float(MARGIN),
                 gap=float(GAP), safe_inset=float(INSET), min_resolution=floor, bins=bins)
    files = dict(paper=paper, photos=list(photos.values()), orders=list(orders.values()))
    for name, contents in files.items():
        with open(name, "w") as file:
            json.dump(contents, file)
    return subprocess.run([os.environ["PROGRAM"], "--json", *flags, *files], capture_output=True)


def checked_output(photos, orders, floor, bins=0, flags=()):
    """What the program prints, once its exit code and its messages have been checked."""
    done = run(photos, orders, floor, bins, flags)
    check_exit_code(done, photos, orders, floor)
    check_messages(done, photos, orders, floor)
    return done.stdout


def parse(output):
    return json.loads(output, parse_float=Fraction)


def check_exit_code(done, photos, orders, floor):
    assert done.returncode == (1 if holds_any(photos, orders, floor) else 0), done.stderr


def check_messages(done, photos, orders, floor):
    messages = done.stderr.decode().splitlines()
    if holds_any(photos, orders, floor):
        assert messages.pop().endswith("held back"), done.stderr
    assert messages == [f"impose: warning: {w}" for w in expected_warnings(photos, orders, floor)]


def expected_warnings(photos, orders, floor):
    placed = dict.fromkeys(
        (order["id"], line["photo"])
        for order in orders.values()
        for line in order["prints"]
        if line["quantity"] and not reason_to_hold(line, photos[line["photo"]], floor)
    )
    printed = {photo for _, photo in placed}
    for photo in photos:
        if photo in printed and not photos[photo]["faces"]:
            yield f"photo {photo} has no faces listed, so check its crop"
    for order, photo in placed:
        if photos[photo].get("family") not in [None, orders[order]["family"]]:
            yield f"order {order} gets photo {photo}, which is another family's"


def largest_safe_scale(line, photo):
    """Pixels to the inch, or None if no crop is safe. Each edge of the photo or of a face limits
    where the crop starts, and each pair of a lower and an upper limit then limits the scale."""
    lowest, highest = Fraction(0), None
    for start, size in [("x", "width"), ("y", "height")]:
        side, faces = Fraction(line[size]), photo["faces"]
        at_least = [(0, 0)] + [(f[start] + f[size], INSET - side) for f in faces]
        at_most = [(photo[size], -side)] + [(f[start], -INSET) for f in faces]
        for (low, low_slope), (high, high_slope) in product(at_least, at_most):
            limit = Fraction(high - low) / (low_slope - high_slope)
            if low_slope < high_slope:
                lowest = max(lowest, limit)
            elif highest is None or limit < highest:
                highest = limit
    return highest if 0 < highest >= lowest else None


def reason_to_hold(line, photo, floor):
    short, long = sorted([line["width"], line["height"]])
    if short > WIDTH - 2 * MARGIN or long > HEIGHT - 2 * MARGIN:
        return "too_large"
    largest = largest_safe_scale(line, photo)
    if not largest:
        return "no_safe_crop"
    return "low_resolution" if largest < floor else None


def ordered_copies(order):
    return sum(line["quantity"] for line in order["prints"])


def held_copies(order, photos, floor):
    held = [line for line in order["prints"] if reason_to_hold(line, photos[line["photo"]], floor)]
    return sum(line["quantity"] for line in held)


def holds_any(photos, orders, floor):
    return any(held_copies(order, photos, floor) for order in orders.values())


def check_crop(placed, photo, floor):
    crop = placed["crop"]
    assert reason_to_hold(placed, photo, floor) is None, placed
    largest = largest_safe_scale(placed, photo)
    assert abs(crop["width"] - largest * placed["width"]) <= ROUNDING, placed
    assert placed["zoomed"] == all(largest * placed[s] < photo[s] for s in ["width", "height"])
    scale = crop["width"] / placed["width"]
    assert abs(crop["height"] / placed["height"] - scale) <= ROUNDING, placed
    for start, size in [("x", "width"), ("y", "height")]:
        assert 0 <= crop[start] and crop[start] + crop[size] <= photo[size], placed
        low = crop[start] + INSET * scale - ROUNDING
        high = crop[start] + crop[size] - INSET * scale + ROUNDING
        assert all(low <= f[start] and f[start] + f[size] <= high for f in photo["faces"]), placed


def footprint(placed):
    across, down = placed["width"], placed["height"]
    across, down = {0: (across, down), 90: (down, across)}[placed["rotation"]]
    return placed["x"], placed["y"], placed["x"] + across, placed["y"] + down


def check_sheet(sheet, photos, orders, floor):
    boxes = [footprint(placed) for placed in sheet["prints"]]
    for left, top, right, bottom in boxes:
        assert MARGIN <= min(left, top, WIDTH - right, HEIGHT - bottom), sheet
    for a, b in combinations(boxes, 2):
        assert GAP <= max(b[0] - a[2], a[0] - b[2], b[1] - a[3], a[1] - b[3]), sheet
    for placed in sheet["prints"]:
        check_crop(placed, photos[placed["photo"]], floor)
        sealed_for = placed["order"] if orders[placed["order"]]["sealed"] else None
        assert sheet.get("sealed_for") == sealed_for, sheet
        assert sheet.get("rush") == (orders[placed["order"]].get("rush") or None), sheet
    waste = WIDTH * HEIGHT - sum(placed["width"] * placed["height"] for placed in sheet["prints"])
    assert sheet["waste"]["area"] == waste, sheet


def check_envelopes(sheets, orders):
    """Whoever fills an envelope can tell from any of its sheets how many prints it's short by."""
    filled = Counter(sheet.get("sealed_for") for sheet in sheets for _ in sheet["prints"])
    for sheet in sheets:
        order = orders.get(sheet.get("sealed_for"))
        short_by = order and ordered_copies(order) - filled[order["id"]]
        assert sheet.get("missing") == (short_by or None), (sheet["number"], short_by)
    assert any("missing" in sheet for sheet in sheets), "no envelope was short"


def count(lines):
    totals = Counter()
    for line in lines:
        size = Fraction(line["width"]), Fraction(line["height"])
        totals[line["order"], line["family"], line["photo"], size] += line.get("quantity", 1)
    return +totals


def check_job(photos, orders, floor=0, bins=0):
    output = checked_output(photos, orders, floor, bins)
    assert checked_output(photos, orders, floor, bins) == output, "the same job got two plans"
    plan = parse(output)
    for sheet in plan["sheets"]:
        check_sheet(sheet, photos, orders, floor)
    check_envelopes(plan["sheets"], orders)
    for line in plan["held_back"]:
        assert line["reason"] == reason_to_hold(line, photos[line["photo"]], floor), line

    ordered = count(
        dict(line, order=order["id"], family=order["family"])
        for order in orders.values()
        for line in order["prints"]
    )
    printed = count(placed for sheet in plan["sheets"] for placed in sheet["prints"])
    held = count(plan["held_back"])
    assert not held.keys() & printed.keys() and held + printed == ordered
    reasons = {"too_large", "no_safe_crop"} | ({"low_resolution"} if floor else set())
    assert {line["reason"] for line in plan["held_back"]} == reasons

    totals = plan["totals"]
    assert (totals["prints"], totals["held_back"]) == (sum(printed.values()), sum(held.values()))
    assert totals["waste"]["area"] == sum(sheet["waste"]["area"] for sheet in plan["sheets"])
    return plan


def in_classes(rng, photos, orders, classes):
    """The classes are mixed up in the file, and aren't first named in the order of their names."""
    return photos, {n: dict(orders[n], batch=f"class {rng.randrange(classes)}") for n in orders}


def with_rush(photos, orders, is_rush):
    return photos, {n: dict(order, rush=is_rush(order)) for n, order in orders.items()}


def by_batch(orders):
    names = dict.fromkeys(order.get("batch") for order in orders.values())
    return [[order for order in orders.values() if order.get("batch") == name] for name in names]


def expected_parts(photos, orders, floor):
    """Each batch's rush orders and then each batch's others."""
    printing = [
        [o for o in batch if held_copies(o, photos, floor) < ordered_copies(o)]
        for batch in by_batch(orders)
    ]
    rush = [[o for o in batch if o.get("rush")] for batch in printing]
    rest = [[o for o in batch if not o.get("rush")] for batch in printing]
    return rush + rest


def expected_groups(photos, orders, floor, bins):
    """Yields the orders that are laid out together, and their round if they have one."""
    rounds = 0
    for printing in expected_parts(photos, orders, floor):
        yield from (([order], None) for order in printing if order["sealed"])
        waiting = [order for order in printing if not order["sealed"]]
        while waiting and bins:
            rounds += 1
            yield waiting[:bins], rounds
            waiting = waiting[bins:]
        if waiting:
            yield waiting, None


def expected_places(groups):
    """The round and the bin of each order that takes one, by its id."""
    return {
        order["id"]: dict(round=round_number, bin=bin_number)
        for group, round_number in groups
        if round_number
        for bin_number, order in enumerate(group, 1)
    }


def without_none(fields):
    return {name: value for name, value in fields.items() if value is not None}


def without_batch_or_rush(orders):
    return {order["id"]: without_none(dict(order, batch=None, rush=None)) for order in orders}


def crops(plan):
    prints = [placed for sheet in plan["sheets"] for placed in sheet["prints"]]
    fields = ["order", "photo", "width", "height", "crop", "zoomed"]
    return Counter(repr([placed[field] for field in fields]) for placed in prints)


def check_groups_are_laid_out_alone(plan, photos, groups, floor):
    """Plans each group as a job of its own, with no batch, bins or rush, and labels its sheets
    here."""
    sheets, places = [], expected_places(groups)
    for group, round_number in groups:
        pictured = {line["photo"]: photos[line["photo"]] for o in group for line in o["prints"]}
        alone = parse(checked_output(pictured, without_batch_or_rush(group), floor))
        for sheet in alone["sheets"]:
            if round_number:
                sheet["prints"] = [dict(p, bin=places[p["order"]]["bin"]) for p in sheet["prints"]]
            labels = dict(number=len(sheets) + 1, batch=group[0].get("batch"), round=round_number,
                          rush=group[0].get("rush") or None)
            sheets.append(sheet | without_none(labels))
    assert plan["sheets"] == sheets


def check_no_part_is_split(plan):
    """A batch's rush sheets are consecutive, and so are its others."""
    runs = [part for part, _ in groupby((s.get("batch"), s.get("rush")) for s in plan["sheets"])]
    assert len(runs) == len(set(runs))


def check_packing_list(plan, photos, orders, groups, floor, bins):
    """--packing-list adds the right rows, and changes nothing else."""
    rows, places = [], expected_places(groups)
    carried = [{placed["order"] for placed in sheet["prints"]} for sheet in plan["sheets"]]
    for order in filter(ordered_copies, sum(by_batch(orders), [])):
        held = held_copies(order, photos, floor)
        rows.append(without_none(dict(
            batch=order.get("batch"), order=order["id"], family=order["family"],
            sealed=order["sealed"], placed=ordered_copies(order) - held, held=held,
            sheets=[number for number, ids in enumerate(carried, 1) if order["id"] in ids],
            **places.get(order["id"], {}),
        )))
    listed = parse(checked_output(photos, orders, floor, bins, ["--packing-list"]))
    assert listed == dict(plan, packing_list=rows)


def check_grouping_changes_no_print(plan, photos, orders, floor):
    """With no batches, bins or rush, the same prints are held, and the rest have the same crops."""
    plain = parse(checked_output(photos, without_batch_or_rush(orders.values()), floor))
    assert plan["held_back"] == plain["held_back"]
    assert crops(plan) == crops(plain)


def check_grouped_job(photos, orders, floor=0, bins=0):
    plan = check_job(photos, orders, floor, bins)
    groups = list(expected_groups(photos, orders, floor, bins))
    check_groups_are_laid_out_alone(plan, photos, groups, floor)
    check_no_part_is_split(plan)
    check_packing_list(plan, photos, orders, groups, floor, bins)
    check_grouping_changes_no_print(plan, photos, orders, floor)


def school_day():
    return make_job(random.Random(1))


def untidy_day():
    return make_untidy_job(random.Random(2))


def untidy_classes():
    return in_classes(random.Random(4), *untidy_day(), classes=30)


def test_school_day():
    plan = check_job(*school_day())
    assert plan["totals"]["sheets"] <= 1902, "the packing got worse"


def test_untidy_day_with_and_without_a_floor():
    check_job(*untidy_day())
    check_job(*untidy_day(), floor=400)


def test_school_day_in_classes_with_bins():
    check_grouped_job(*in_classes(random.Random(3), *school_day(), classes=20), bins=24)


def test_bins_with_no_classes():
    check_grouped_job(*untidy_day(), bins=7)


def test_classes_with_few_bins_or_none():
    for bins in [0, 1, 3]:
        check_grouped_job(*untidy_classes(), floor=400, bins=bins)


def test_rush_orders():
    for bins in [0, 3]:
        for job in rush_jobs(random.Random(5)):
            check_grouped_job(*job, floor=400, bins=bins)


def rush_jobs(coin):
    def at_random(_order):
        return coin.random() < 0.2

    def in_whole_classes(order):
        return order["batch"].endswith("7")

    def in_part_of_one_class(order):
        return order["batch"] == "class 12" and coin.random() < 0.5

    def in_whole_classes_and_at_random(order):
        return in_whole_classes(order) or at_random(order)

    yield with_rush(*untidy_day(), at_random)
    for is_rush in [in_whole_classes, in_part_of_one_class, in_whole_classes_and_at_random]:
        yield with_rush(*untidy_classes(), is_rush)


if __name__ == "__main__":
    test_school_day()
    test_untidy_day_with_and_without_a_floor()
    test_school_day_in_classes_with_bins()
    test_bins_with_no_classes()
    test_classes_with_few_bins_or_none()
    test_rush_orders()
