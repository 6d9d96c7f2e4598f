#!/usr/bin/env python3
# Checks that time grows no faster than the square of the network. At this size, that's a few
# seconds, and the cube is minutes.
from valleys import radio, report_on, roof, write_folder

count = 6000


# The roofs stand on one meridian, so many millionths of a degree from the first.
def north(steps):
    return 42 + steps / 1e6, 2


def check(shape, files, good, broken):
    write_folder(shape, files)
    summary = report_on(shape, exit_code=1 if broken else 0).splitlines()[0]
    assert summary.endswith(f": {good:,} good, {broken:,} broken, 0 with interference."), summary


hub = roof("Hub", north(-1000), gateway="yes")
clients = [f"R{at}/south" for at in range(count)]

check(
    "one-sector",
    [hub + radio("north", 0, 5180, clients)]
    + [roof(f"R{at}", north(at)) + radio("south", 180, 5180, ["Hub/north"]) for at in range(count)],
    good=count,
    broken=0,
)

# The sector's name comes last here, so it's the far end of each link.
check(
    "one-sector-at-the-far-end",
    [roof("Torre", north(-1000), gateway="yes") + radio("north", 0, 5180, clients)]
    + [roof(f"R{at}", north(at)) + radio("south", 180, 5180, ["Torre/north"]) for at in range(count)],
    good=count,
    broken=0,
)

# Each link has a channel to itself, so they have to be narrow to fit in a band.
narrow = "width: 2\n"
check(
    "many-radios-on-one-roof",
    [hub + "".join(radio(f"n{at}", 0, 57000 + 2 * at, [clients[at]]) + narrow for at in range(count))]
    + [roof(f"R{at}", north(at)) + radio("south", 0, 57000 + 2 * at, [f"Hub/n{at}"]) + narrow for at in range(count)],
    good=0,
    broken=count,
)

check("many-missing-partners", [hub + radio("north", 0, 5180, clients)], good=0, broken=count)

# Each radio names all the others. That's about as many links as above.
side = int((2 * count) ** 0.5)
check(
    "everyone-names-everyone",
    [
        roof(f"R{at}", north(at), gateway="yes" if at == 0 else "no")
        + radio("south", 180, 5180, clients[:at] + clients[at + 1 : side])
        for at in range(side)
    ],
    good=0,
    broken=side * (side - 1) // 2,
)
