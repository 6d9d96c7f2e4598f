#!/usr/bin/env python3
# Runs the built program on a chain of roofs, far more than a valley has, in which every link is
# broken. That's the most work for the ranking, and each link's count of homes is easy to know.
# The last roof has a leftover line to its neighbor, so that the homes have to be counted both ways.
import sys

from valleys import radio, report_on, roof, write_folder

count = int(sys.argv[1]) if len(sys.argv) > 1 else 3000

files = []
for at in range(count):
    text = roof(f"R{at}", (at * 0.002, 2), homes=2, gateway="yes" if at == 0 else "no")
    if at > 0:
        text += radio("south", 90, 5180 + 20 * ((at - 1) % 24), [f"R{at - 1}/north"], beam=10)
    if at < count - 1:
        text += radio("north", 0, 5180 + 20 * (at % 24), [f"R{at + 1}/south"], beam=10)
    else:
        text += f"partner: R{at - 1}/gone\n"
    files.append(text)

write_folder("net", files)
report = report_on("net", exit_code=1)
assert f" 0 good, {count:,} broken," in report.splitlines()[0]
faults = [fault for fault in report.split("\n\n")[1:] if "/gone" not in fault]
assert len(faults) == count - 1, len(faults)
for at, fault in enumerate(faults):
    heading, stakes = fault.splitlines()[:2]
    assert f"R{at}/north" in heading and heading.endswith("is broken."), heading
    assert stakes.startswith(f"   Cut off without it: {2 * (count - 1 - at):,} homes"), stakes
