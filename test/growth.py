#!/usr/bin/env python3
# Checks that time grows no faster than the square of the network. At this size, that's a few
# seconds, and the cube is minutes. The limit is on processor time, so a busy machine doesn't matter.
import os
import resource
import subprocess

count = 6000
limit_in_seconds = 40


def roof(name, north, gateway="no"):
    return f"roof: {name}\nlatitude: {42 + north / 1e6:.6f}\nlongitude: 2\nhomes: 1\ngateway: {gateway}\n"


def radio(name, direction, megahertz, partners):
    settings = f"radio: {name}\ndirection: {direction}\nbeam: 20\nchannel: {megahertz} MHz\n"
    return settings + "".join(f"partner: {partner}\n" for partner in partners)


def limit_time():
    resource.setrlimit(resource.RLIMIT_CORE, (0, 0))
    resource.setrlimit(resource.RLIMIT_CPU, (limit_in_seconds, limit_in_seconds))


def check(shape, files, good, broken):
    os.mkdir(shape)
    for at, text in enumerate(files):
        with open(f"{shape}/{at}.roof", "w") as file:
            file.write(text)

    run = subprocess.run([os.environ["PROGRAM"], shape], capture_output=True, text=True, preexec_fn=limit_time)
    assert run.returncode >= 0, f"{shape}: stopped by signal {-run.returncode}, so probably out of time"
    assert run.returncode == (1 if broken else 0), f"{shape}: {run.stderr}"
    summary = run.stdout.splitlines()[0]
    assert summary.endswith(f": {good:,} good, {broken:,} broken, 0 with interference."), summary


hub = roof("Hub", -1000, "yes")
clients = [f"R{at}/south" for at in range(count)]

check(
    "one-sector",
    [hub + radio("north", 0, 5180, clients)]
    + [roof(f"R{at}", at) + radio("south", 180, 5180, ["Hub/north"]) for at in range(count)],
    good=count,
    broken=0,
)

# The sector's name comes last here, so it's the far end of each link.
check(
    "one-sector-at-the-far-end",
    [roof("Torre", -1000, "yes") + radio("north", 0, 5180, clients)]
    + [roof(f"R{at}", at) + radio("south", 180, 5180, ["Torre/north"]) for at in range(count)],
    good=count,
    broken=0,
)

# Each link has a channel to itself, so they have to be narrow to fit in a band.
narrow = "width: 2\n"
check(
    "many-radios-on-one-roof",
    [hub + "".join(radio(f"n{at}", 0, 57000 + 2 * at, [clients[at]]) + narrow for at in range(count))]
    + [roof(f"R{at}", at) + radio("south", 0, 57000 + 2 * at, [f"Hub/n{at}"]) + narrow for at in range(count)],
    good=0,
    broken=count,
)

check("many-missing-partners", [hub + radio("north", 0, 5180, clients)], good=0, broken=count)

# Each radio names all the others. That's about as many links as above.
side = int((2 * count) ** 0.5)
check(
    "everyone-names-everyone",
    [
        roof(f"R{at}", at, "yes" if at == 0 else "no")
        + radio("south", 180, 5180, clients[:at] + clients[at + 1 : side])
        for at in range(side)
    ],
    good=0,
    broken=side * (side - 1) // 2,
)
