#!/usr/bin/env python3
# Plans valleys of 3,000 roofs and a thousand faults or more, with eleven channels. Each shape is hard
# on the planner in its own way.
import random
import time

from valleys import radio, report_on, roof, write_folder

centers = [5500 + 20 * at for at in range(11)]
listed = ",".join(str((center - 5000) // 5) for center in centers)


# The place that's so many kilometers east and north of where the equator meets the prime meridian.
def km(east, north):
    return north / 111.195, east / 111.195


# Two roofs, 200 m apart, with a link between them. Places are in kilometers.
def pair(name, east, north, near, far, homes=1, power=0):
    return [
        roof(f"{name}a", km(east, north), 0, "yes") + radio("x", 0, near, [f"{name}b/x"], power=power),
        roof(f"{name}b", km(east, north + 0.2), homes) + radio("x", 180, far, [f"{name}a/x"], power=power),
    ]


# Returns the number of steps, the number of links that are left with trouble, and the last line.
def plan(shape, files, *options):
    assert len(files) >= 3000
    write_folder(shape, files)
    began = time.monotonic()
    report, text = report_on(shape, "--plan", listed, *options, exit_code=1).split("\nChannel plan:\n")
    assert report.count("\n\n") >= 1000, f"{shape}: too few faults"
    result = text.count(". For "), text.count("No step clears"), text.splitlines()[-1]
    print(f"{shape}: {time.monotonic() - began:.1f} s, {result}")
    return result


def after(good, broken, homes):
    return f"After the plan: {good:,} good, {broken:,} broken, 0 with interference, {homes:,} homes cut off."


# The faults that can't be cleared come first, so each step is found only after passing them all. The
# hotspots that block them come last by name.
files = []
for at in range(1500):
    east, north = 20 * (at % 40), 20 * (at // 40)
    is_stuck = at < 500
    near, far = (5180, 5200) if at < 1000 else (centers[at % 11],) * 2
    files += pair(f"P{at}", east, north, near, far, homes=2 if is_stuck else 1)
    if is_stuck:
        hotspot = radio("wide", 0, 5600, beam=360, power=0) + "width: 220\n"
        files.append(roof(f"Z{at}", km(east, north + 0.1), 0) + hotspot)
assert plan("stuck-faults-first", files) == (500, 500, after(1000, 500, 1000))

# A sector's 600 clients come first, and have to wait while the links that hear it leave the listed
# channels one by one. Good links, out of its range, stay on all of them.
clients = [f"C{at}/x" for at in range(600)]
files = [roof("Hub", km(0, -1), 0, "yes") + radio("x", 0, 5180, clients, beam=120, power=40)]
files += [roof(f"C{at}", km(0, at / 1000), 2) + radio("x", 180, 5200, ["Hub/x"], power=0) for at in range(600)]
for at in range(700):
    center = centers[at % 11]
    files += pair(f"P{at}", 2 * (at % 28) - 28, 30 + 2 * (at // 28), center + 1, center + 2, power=-25)
for at in range(500):
    files += pair(f"A{at}", 20 * (at % 40), -500 - 20 * (at // 40), centers[at % 11], centers[at % 11])
assert plan("a-sector-waits-for-its-neighbors", files) == (701, 0, after(1800, 0, 0))

# A crowded valley, in which few moves are free and each one changes what the others can do.
rng = random.Random(1)
files = []
for at in range(1500):
    near = rng.choice(centers)
    far = near if rng.random() < 0.8 else rng.choice(centers)
    files += pair(f"P{at}", rng.uniform(0, 20), rng.uniform(0, 20), near, far)
steps, left, _ = plan("crowded", files)
assert steps > 100 and left > 100, "this valley is meant to have many of both"

# A roof's page, on which every step has to be checked against each earlier one that's hidden. Those
# leave the channel that the page's steps take, but are out of their range. The roof is cut off by
# each link of a chain, whose faults come last since they have fewer homes.
files = []
for at in range(1000):
    near, far = (5501, 5502) if at < 500 else (centers[1 + at % 10],) * 2
    files += pair(f"P{at}", 20 * (at % 40), -500 - 20 * (at // 40), near, far, homes=5000)
for at in range(1001):
    files.append(roof(f"R{at}", km(0, 0.2 * at), 1, "yes" if at == 0 else "no"))
    if at > 0:
        files[-1] += radio("south", 180, 5180, [f"R{at - 1}/north"], power=-25)
    if at < 1000:
        files[-1] += radio("north", 0, 5200, [f"R{at + 1}/south"], power=-25)
whole = after(2000, 0, 0).replace("the plan", "the whole plan")
assert plan("a-page-with-many-steps", files, "--roof", "R1000") == (1000, 0, whole)
