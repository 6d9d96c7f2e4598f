# linkcheck

linkcheck checks the rooftop radios of a community network. Each volunteer keeps a small file that
describes their own roof. From those files, it finds the links that point the wrong way, disagree about
channels or hear a neighbor's transmitter, and ranks them by how many homes depend on each. It never
changes a file.

## Running it

Build the program, and give it roof files or folders of them. The folder example/ describes a valley of
six roofs.

    stet build          # writes tmp/main, which you can install as linkcheck
    tmp/main example

That prints this report, with the fault that matters to the most homes first.

```text
6 roofs, 10 radios, 5 links: 2 good, 2 broken, 1 with interference.
Cut off from the internet now: 3 homes (Ca l'Andreu, La Granja).

1. Ajuntament/riu <-> El Molí/poble has interference.
   Cut off without it: 7 homes (El Molí, La Granja).
   Ajuntament/riu, on 5180 MHz (20 wide), gets its partner at -56.8 dBm, and also hears:
     La Granja/era at -78.5 dBm, on 5180 MHz (20 wide)

2. Ca l'Andreu/ermita <-> Ermita/masies is broken.
   Cut off without it: 2 homes (Ca l'Andreu).
   Ca l'Andreu/ermita points at 255°, but its partner is at 285.1°: 30.1° off the center of its 20° beam.

3. El Molí/granja <-> La Granja/molí is broken.
   Cut off without it: 1 home (La Granja).
   El Molí/granja is on 5220 MHz (20 wide), but La Granja/molí is on 5240 MHz (20 wide).
```

Add `--all` to list the good links too, and to keep long lists from being shortened to five.

The exit code is 0 if all is well, 1 if there's a fault or a roof is cut off, 2 if the input can't be used,
and 3 if the report couldn't be written. A closed pipe, as with `| head`, ends the program quietly with 141.

## Writing your roof's file

Your file is plain UTF-8 text. It describes the roof first, and then each of its radios.

```text
roof: Can Puig
latitude: 42.1250           # degrees north
longitude: 2.3200           # degrees east
homes: 3                    # the homes that this roof serves
gateway: no                 # optional: yes if this roof has its own way to the internet

radio: ermita               # repeat from here for each radio
  direction: 251            # degrees clockwise from true north
  beam: 20                  # the whole width in degrees, or 360 for all round
  channel: 132              # a 2.4 or 5 GHz Wi-Fi number, or a center such as 5660 MHz
  width: 20                 # optional: MHz. Above 20, the channel has to be a center in MHz
  power: 20                 # optional: dBm
  gain: 18.3                # optional: dBi, or else estimated from the beam
  partner: Ermita/masies    # ROOF/RADIO, on a line each. A hotspot has none
```

Put it in the folder with the others, under a name that ends in `.roof` or `.roof.txt`, in any case. Other
endings, such as `.roof.bak`, are passed over. Two files for one roof are duplicates, whichever of the two
endings they have. Ask the volunteer at the other end of each link to name your radio in their file too.

If any file has a mistake or can't be read, there's no report. Each such file is listed instead, with what's
wrong with it.

A channel's center has to lie in one of the network's bands, edges included: 2400 to 2500, 4900 to 7125,
24000 to 24250 or 57000 to 71000 MHz. Any other center is a mistake, and so is a width that would reach
below 0 MHz. A slip that lands inside a band, such as 5810 for 5180, can't be caught as one.

## What the report means

A link **works** if its ends exist, name each other, have the same center and width, lie within each
other's beams, and hear each other. Otherwise it's **broken**. It has **interference** if either end
hears an outside transmitter on an overlapping channel. Radios that name each other on one channel take
turns, so a sector's clients aren't outside transmitters to its other links. A link is a **fault** if it's
broken or has interference, but one that only has interference still carries traffic.

A radio with no partner is a **hotspot**. It can interfere with a link, but what it hears isn't checked.
Nor is a link whose partner is missing checked for interference.

If an antenna points away from its partner, and good aim wouldn't give enough signal either, the report
first says how far apart the roofs are, and to check their positions. A slip in a position that leaves a
roof within reach still looks like bad aim.

A home counts against a link that it can't do without. If it's cut off now, it also counts against
each broken link on its planned routes that need the fewest repairs. A planned route is any chain of links
to a gateway, whether they work or not. A `partner:` line that isn't named back may only be left over, so a
home also counts, once, wherever it would if all such lines were deleted.

Signals are estimated by this formula, which ignores heights, hills and trees.

    signal in dBm = power + both antennas' gains - loss
    loss = 32.45 + 20 × log10(km) + 20 × log10(MHz)

An antenna has 25 dB less gain outside its beam, and a receiver hears -85 dBm or more. To supply
other numbers, use `--loss-base`, `--loss-distance`, `--loss-frequency`, `--off-beam` and
`--sensitivity`, as in `tmp/main example --loss-distance 25 --sensitivity -80`. NOTES.md has the finer
rules.

## Planning channels

With `--plan LIST`, the report is followed by a plan that says which radios to retune. The list has the
channels that you may move to. Each is a Wi-Fi number, which is 20 MHz wide, or CENTER/WIDTH in MHz. The
report and the exit code stay those of today's network. `tmp/main example --plan 100,104,5590/40` adds
this plan.

```text
Channel plan:
   1. For Ajuntament/riu <-> El Molí/poble, move to 5500 MHz (20 wide):
      La Granja/era
   2. For El Molí/granja <-> La Granja/molí, move to 5520 MHz (20 wide):
      El Molí/granja
      La Granja/molí
After the plan: 4 good, 1 broken, 0 with interference, 2 homes cut off.
```

Radios that `partner:` lines join are a **group**, such as a sector and its clients. A link has
**channel trouble** if its ends disagree on the channel, or either hears an outside transmitter. A step
clears one link's trouble by putting its group, or a neighbor's, on one listed channel. It's allowed if:
- No radio of the group names a partner that doesn't exist.
- The channel is in the band of every radio of the group, and has the width of at least one.
- Afterwards no radio of the group hears, or is heard by, one outside it on an overlapping channel, even
  a hotspot, and none of the group's links has channel trouble.
- No signal between the group's partners that reached the sensitivity falls below it.

Faults are taken in the report's order. Make the steps in theirs, and stop after any of them. A step only
clears channel trouble. If its link is still broken after the plan, say by bad aim or a leftover `partner:`
line, the step is followed by `Step 3 leaves its link broken, so mend that first and plan again.`

The plan has two limits. Antennas are taken as they point today, so plan again after you turn one. And
a cure that needs two groups to move at once isn't found, so "No step clears" doesn't mean that nothing
could.

## Just my roof

`--roof NAME` prints a page for one volunteer. The name is matched as in a `partner:` line, and one that
no roof has gives exit code 2. `tmp/main example --roof "la granja" --plan 100,104,5590/40` prints:

```text
6 roofs, 10 radios, 5 links: 2 good, 2 broken, 1 with interference.
Cut off from the internet now: 3 homes (Ca l'Andreu, La Granja).
Faults that concern La Granja: 2 of 3.
La Granja is cut off from the internet now.

1. Ajuntament/riu <-> El Molí/poble has interference.
   Cut off without it: 7 homes (El Molí, La Granja).
   Ajuntament/riu, on 5180 MHz (20 wide), gets its partner at -56.8 dBm, and also hears:
     La Granja/era at -78.5 dBm, on 5180 MHz (20 wide)

3. El Molí/granja <-> La Granja/molí is broken.
   Cut off without it: 1 home (La Granja).
   El Molí/granja is on 5220 MHz (20 wide), but La Granja/molí is on 5240 MHz (20 wide).

Channel plan:
   1. For Ajuntament/riu <-> El Molí/poble, move to 5500 MHz (20 wide):
      La Granja/era
   2. For El Molí/granja <-> La Granja/molí, move to 5520 MHz (20 wide):
      El Molí/granja
      La Granja/molí
After the whole plan: 4 good, 1 broken, 0 with interference, 2 homes cut off.
```

The fourth line is there just if the roof has no working route, even if it has no homes.

A fault **concerns** a roof if its heading names the roof, either end hears one of the roof's radios, or
the roof is cut off without it, even where a shortened list doesn't show that. If a roof has no planned
route, a link to an unknown roof may be a slip for its way out. So that link concerns it too, if any chain
of links, working or broken, joins it to the link's own roof.

Faults and steps keep their numbers and their words. The first two lines, the counts after the plan and
the exit code are still the whole network's. `--all` lists just the good links with an end on the roof.

A step is shown if it retunes a radio of the roof, or one that's an end of a shown fault or is heard in
one. It may take a channel that an earlier step frees. If a link's end would then hear a new outside
transmitter without that earlier step, it's shown too. So you can get just your page's steps made, in
their order, and stop after any of them.

## What's proved

The compiler proves these for every check that runs to its end. The proofs start from the roofs as they
were read, take bearings and signal strengths as the program works them out, and stop before anything is
printed.

**Files**
- The network is judged only if every file can be read, has no mistake and describes a roof of its own.
  It then has just those roofs, and only a bad option can stop the check. Otherwise each bad file gets a
  message, and the exit code is 2.
- No radio is accepted with a center outside the bands, or with a channel that reaches below 0 MHz.
- Each `partner:` line has exactly one link, which two radios share if they name each other, and there
  are no other links. It leads to the radio that was named, and a partner is only called missing if
  there's none.

**Links**
- A link works exactly when its ends exist, name each other, agree on the channel, lie within each
  other's beams and hear each other.
- A transmitter is never blamed unless it shares a frequency with the end that hears it.
- If both ends of a link exist, each one's list has every outside transmitter that overlaps and is
  loud enough, and no other, once each and loudest first. "Outside" leaves out the two ends, and any
  radio that's on an end's channel, names it and is named by it.
- A link is a fault, and listed once, exactly when it's broken or has interference.

**Homes and ranking**
- No roof is counted as cut off by a fault while another working route remains. Just the roofs that
  depend on the link, by the rule in NOTES.md, are counted, and the fault's homes are those roofs' sum.
  That includes every roof that would depend on it if only the links that are named back were left.
- A roof is listed as cut off now exactly when no chain of working links leads from it to a gateway.
- Such a roof counts against every broken link on its planned routes that have the fewest broken links.
  So if it has any planned route, it counts against at least one. A link to an unknown roof is no route.
- Faults go by most homes, then broken before interference, then by name. The list of links, from which
  the good ones are taken, goes by name.
- Once the report is written, the exit code is 0 if today's network has no fault and no roof cut off,
  and otherwise 1.

**Plans and pages**
- You can stop after any step of a plan: none breaks a working link, or makes a link's end hear an
  outside transmitter that it didn't. "After the plan" judges today's radios, with just the listed ones
  retuned.
- You can also make just the steps on a roof's page, in order, and stop after any. That protects links,
  but not hotspots: one may hear a retuned radio until the steps that aren't on your page are made.
- The faults picked for a roof are exactly those that concern it, even where a shortened list hides it,
  and they keep their order. Every step that retunes one of its radios, or one in those faults, is picked
  too.
- A name is matched to its roof if there is one. A name that has none, or a list of channels that's
  refused, gives exit code 2 and no report.

## What's only tested

- **Reading the input** is only tested. That's finding the files, reading their lines and values, what
  counts as a mistake, and which spellings are one name.
- **The options** are only tested: which lists of channels are accepted, and that the roof, the channels
  and the formula that you give are the ones used.
- **The arithmetic** of bearings and signal strengths is only tested, and so are the reasons that are given
  for a broken link.
- **For homes,** it's only tested that deleting the `partner:` lines that aren't named back would leave just
  the links that are.
- **For the order,** it's only tested how names are compared, which end of a link comes first, and that the
  order of the files, their radios and their partners changes neither the report nor the plan.
- **For a plan,** all else is only tested: the other conditions on a step, that it clears its link, which
  step is chosen, that none is left, which steps leave their link broken, and the counts after it.
- **For a page,** it's only tested that no step is added without need, which good links and "No step
  clears" lines it has, and whether it says that its roof is cut off.
- **Everything that's printed** is only tested. That includes whether a page prints all that was picked for
  it, word for word as without `--roof`.

Indexes and sums that aren't proved safe are checked at run time.

The tests compare the whole report with a plain model, which has its own geometry, on valleys of up
to 8 roofs and 12 planned links. Those are drawn with varied places, gateways, channel widths, powers,
beams, formulas and missing partners. Some get a roof moved, and some get leftover `partner:` lines, to
compare with the same files without them. Other tests put a slip on each line of a few such valleys.

Plans are compared with a model that tries every group on every channel, on such valleys with hotspots
added. Their printed steps are also typed into the files, to check each stage and the final counts.

Every roof's page is compared with one that's cut from the whole printed report and plan, on such valleys
and on crowded ones of 12 roofs. The model makes the page's steps, to see which earlier ones they need.
Each roof is also misspelled in turn, and those that lose their route by it have to be told so.

## Large networks

Time and memory grow with the square of the network. A chain of 3,000 roofs takes under a second, and a
sector with 6,000 clients about 2 seconds. A chain of 10,000 roofs takes 6 to 9 seconds and 600 MB, or
about 11 seconds with a line that isn't named back.

With eleven channels, 3,000 roofs with a thousand faults or more are planned in 1 to 5 seconds. If their
6,000 radios all share one channel, the report alone takes about 8 seconds, and with a plan 15 to 20.
Planning grows with the square too, so the chain of 10,000 roofs, all faults, takes over a minute.

A page takes at least as long as the whole report, since the whole network is still checked and planned.

## Changing the program

Run `stet prove --thorough` to check the proofs, and `stet test --thorough --scripts` to run the tests.

The command is in src/main.stet. It loads the files with valley.stet, finds the faults with audit.stet and
plans with planner.stet. Then pages.stet picks what's shown, and report.stet words it. The lemmas in
src/proofs/ only help the prover, so you can skip them.

A module's own tests are beside it. The tests in src/end_to_end/ run the whole command, with a file for
each subject. The scripts in test/ run the built program on large and lopsided networks.
