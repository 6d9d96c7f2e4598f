#!/usr/bin/env python3
# Runs the built program on a chain of roofs, far more than a valley has, in which every link is
# broken. That's the most work for the ranking, and each link's count of homes is easy to know.
# The last roof has a leftover line to its neighbor, so that the homes have to be counted both ways.
import os
import subprocess
import sys

count = int(sys.argv[1]) if len(sys.argv) > 1 else 3000


def radio(name, direction, megahertz, partner):
    return f"radio: {name}\ndirection: {direction}\nbeam: 10\nchannel: {megahertz} MHz\npartner: {partner}\n"


os.mkdir("net")
for at in range(count):
    text = f"roof: R{at}\nlatitude: {at * 0.002:.3f}\nlongitude: 2\nhomes: 2\n"
    if at == 0:
        text += "gateway: yes\n"
    else:
        text += radio("south", 90, 5180 + 20 * ((at - 1) % 24), f"R{at - 1}/north")
    if at < count - 1:
        text += radio("north", 0, 5180 + 20 * (at % 24), f"R{at + 1}/south")
    else:
        text += f"partner: R{at - 1}/gone\n"
    with open(f"net/{at}.roof", "w") as file:
        file.write(text)

run = subprocess.run([os.environ["PROGRAM"], "net"], capture_output=True, text=True, timeout=300)
assert run.returncode == 1, run.stderr
assert f" 0 good, {count:,} broken," in run.stdout.splitlines()[0]
faults = [fault for fault in run.stdout.split("\n\n")[1:] if "/gone" not in fault]
assert len(faults) == count - 1, len(faults)
for at, fault in enumerate(faults):
    heading, stakes = fault.splitlines()[:2]
    assert f"R{at}/north" in heading and heading.endswith("is broken."), heading
    assert stakes.startswith(f"   Cut off without it: {2 * (count - 1 - at):,} homes"), stakes
