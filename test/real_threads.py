#!/usr/bin/env python3
"""Runs the built program, $PROGRAM, on large crowded panels with real threads."""
import functools
import itertools
import os
import random
import subprocess
from collections import defaultdict

CLEARANCE, REACH = 1500, 2500
PITCHES = {"P39": 1000, "P50": 1270, "P75": 1905, "P100": 2540}
WIDEST_GAP = max(CLEARANCE, 2540)


def write_panel(test_point_count):
    """Returns the test points and vias as (name, net, x, y, diameter), and the keep-outs."""
    rng = random.Random(test_point_count)
    half = int(test_point_count**0.5 * 1200)
    points, vias, keep_outs = [], [], []
    for i in range(test_point_count):
        x, y = rng.randint(-half, half), rng.randint(-half, half)
        net = "GND" if i % 4 == 0 else "N/C" if i % 10 == 1 else f"N{i}"
        points.append((f"TP{i}", net, x, y, rng.randint(300, 1200)))
        for k in range(rng.randint(0, 3)):
            dx, dy = rng.randint(-REACH, REACH), rng.randint(-REACH, REACH)
            vias.append((f"V{i}.{k}", net, x + dx, y + dy, rng.randint(300, 700)))
        if i % 100 == 0:
            keep_outs.append((x, y, x + rng.randint(0, 8000), y + rng.randint(0, 8000)))

    with open("netlist.csv", "w") as netlist, open("pads.csv", "w") as pads:
        netlist.write("net,name,role\n")
        pads.write("name,x,y,diameter\n")
        for role, lands in [("test", points), ("via", vias)]:
            for name, net, x, y, diameter in lands:
                netlist.write(f"{net},{name},{role}\n")
                pads.write(f"{name},{x},{y},{diameter}\n")
    with open("keep-outs.csv", "w") as file:
        file.write("name,x1,y1,x2,y2\n")
        file.writelines("U,%d,%d,%d,%d\n" % keep_out for keep_out in keep_outs)
    return points, vias, frozenset(keep_outs)


class Plate:
    """The sites so far, as (x, y, size), by squares that are wide enough for any two."""

    def __init__(self):
        self.squares = defaultdict(list)

    def add(self, x, y, size):
        self.squares[x // WIDEST_GAP, y // WIDEST_GAP].append((x, y, size))

    def has_room(self, x, y, size, own=None):
        return all(
            4 * ((x - a) ** 2 + (y - b) ** 2)
            >= max(2 * CLEARANCE, PITCHES[size] + PITCHES[other]) ** 2
            for dx in (-1, 0, 1)
            for dy in (-1, 0, 1)
            for a, b, other in self.squares.get((x // WIDEST_GAP + dx, y // WIDEST_GAP + dy), ())
            if (a, b, other) != own
        )

    def remove(self, x, y, size):
        self.squares[x // WIDEST_GAP, y // WIDEST_GAP].remove((x, y, size))


@functools.cache
def is_clear(x, y, size, keep_outs):
    least = max(2 * CLEARANCE, PITCHES[size]) ** 2
    return all(
        4 * (max(x1 - x, x - x2, 0) ** 2 + max(y1 - y, y - y2, 0) ** 2) >= least
        for x1, y1, x2, y2 in keep_outs
    )


def size_of(diameter):
    sizes = [(1000, "P100"), (800, "P75"), (600, "P50"), (400, "P39")]
    return next((size for least, size in sizes if diameter >= least), None)


def least_size(diameter, down_to):
    return min(size_of(diameter), down_to or "P100", key=PITCHES.get)


def rounded(exact, step):
    below = exact - exact % (step or 1)
    return min(below + (step or 1), below, key=lambda multiple: abs(multiple - exact))


def run(points, vias, folder, down_to, step, *options):
    """Checks each hole against the pad or via that it names, its room, and that nothing is left
    out. Returns each probed test point's site, and the diameter of what it lands on.
    """
    files = ["netlist.csv", "pads.csv", "keep-outs.csv", "--out", folder]
    command = [os.environ["PROGRAM"], *files, "--clearance", str(CLEARANCE), *options]
    if down_to:
        command += ["--down-to", down_to]
    if step:
        command += ["--step", str(step)]
    assert subprocess.run(command, timeout=120).returncode == 1

    with open(f"{folder}/drill.txt") as drill:
        holes = [line.rstrip("\n").split("\t") for line in drill if line.startswith("HOLE")]
    with open(f"{folder}/report.txt") as report:
        missed, stepped_down = (
            [line.strip().split(":")[0] for line in part.splitlines() if line.startswith("  ")]
            for part in report.read().partition("\nStepped down:\n")[::2]
        )
    assert sorted([hole[5] for hole in holes] + missed) == sorted(point[0] for point in points)

    lands = {name: land for name, *land in points + vias}
    for _, x, y, size, net, test_point, target in holes:
        land_net, land_x, land_y, diameter = lands[target]
        assert (net, int(x), int(y)) == (land_net, rounded(land_x, step), rounded(land_y, step))
        assert PITCHES[least_size(diameter, down_to)] <= PITCHES[size] <= PITCHES[size_of(diameter)]
        assert net == lands[test_point][0], test_point
        assert net != "N/C" or target == test_point, test_point

    diameters = {hole[5]: lands[hole[6]][3] for hole in holes}
    assert stepped_down == [hole[5] for hole in holes if hole[3] != size_of(diameters[hole[5]])]

    sites, plate = {hole[5]: (int(hole[1]), int(hole[2]), hole[3]) for hole in holes}, Plate()
    for name, site in sites.items():
        assert plate.has_room(*site), f"{name} is too close to another site"
        plate.add(*site)
    return sites, diameters


def grow(sites, diameters, keep_outs):
    """Returns the sites after the three rounds."""
    sites, plate = dict(sites), Plate()
    for site in sites.values():
        plate.add(*site)
    for size, larger in [("P39", "P50"), ("P50", "P75"), ("P75", "P100")]:
        for name, site in sites.items():
            raised = (*site[:2], larger)
            if site[2] != size or size == size_of(diameters[name]):
                continue
            if is_clear(*raised, keep_outs) and plate.has_room(*raised, own=site):
                plate.remove(*site)
                plate.add(*raised)
                sites[name] = raised
    return sites


def list_options(points, vias, keep_outs, down_to, step):
    """Returns each test point's usable places, with the preferred ones first."""

    def site_on(x, y, diameter):
        return rounded(x, step), rounded(y, step), least_size(diameter, down_to)

    def is_usable(x, y, diameter):
        return diameter >= 400 and is_clear(*site_on(x, y, diameter), keep_outs)

    vias_by_net, options = defaultdict(list), {}
    for _, net, x, y, diameter in vias:
        if net != "N/C" and is_usable(x, y, diameter):
            vias_by_net[net].append((x, y, diameter))
    for name, net, x, y, diameter in points:
        near = [at for at in vias_by_net[net] if (at[0] - x) ** 2 + (at[1] - y) ** 2 <= REACH**2]
        near.sort(key=lambda via: (via[0] - x) ** 2 + (via[1] - y) ** 2)
        own = [(x, y, diameter)] if is_usable(x, y, diameter) else []
        options[name] = [site_on(*land) for land in own + near]
    return options


def check_some_order(points, options, sites, side, must_be_by_rows):
    """Finds an order of the tiles that gives these sites, trying them row by row.

    A tile that gives its own sites now can always go next. They're clear of all the other tiles'
    sites, so they can't change what those choose.
    """
    tiles, plate = defaultdict(list), Plate()
    for name, _, x, y, _ in sorted(points, key=lambda point: len(options[point[0]])):
        tiles[y // side, x // side].append(name)

    def can_go_next(names):
        own = Plate()
        for name in names:
            free = (at for at in options[name] if plate.has_room(*at) and own.has_room(*at))
            site = next(free, None)
            if site != sites.get(name):
                return False
            if site:
                own.add(*site)
        return True

    while tiles:
        count = len(tiles)
        for tile in sorted(tiles):
            if can_go_next(tiles[tile]):
                for name in tiles.pop(tile):
                    if name in sites:
                        plate.add(*sites[name])
        assert len(tiles) < count, f"no order explains {count} of the tiles"
        assert not (tiles and must_be_by_rows), "one worker didn't go row by row"


points, vias, keep_outs = write_panel(10_000)
for down_to, step in [(None, None), ("P39", None), (None, 25), ("P39", 100)]:
    options = list_options(points, vias, keep_outs, down_to, step)
    for side, workers in itertools.product([WIDEST_GAP + 2 * REACH, 50_000], [1, 2, 8]):
        folder = f"plate-{down_to}-{step}-{side}-{workers}"
        arguments = ["--tile", str(side), "--workers", str(workers)]
        sites, diameters = run(points, vias, folder, down_to, step, *arguments)
        chosen = {
            name: (x, y, least_size(diameters[name], down_to)) for name, (x, y, _) in sites.items()
        }
        check_some_order(points, options, chosen, side, must_be_by_rows=workers == 1)
        assert grow(chosen, diameters, keep_outs) == sites, "the probes didn't grow in turn"

# This is far larger than any real panel.
points, vias, _ = write_panel(int(os.environ.get("TEST_POINTS", 200_000)))
run(points, vias, "plate-large", None, None)
run(points, vias, "plate-large-stepped-down", "P39", None)
run(points, vias, "plate-large-on-a-step", "P39", 25)
