# linkcheck

Checks a community network's rooftop radios for links that point the wrong way, disagree about
channels or hear a neighbor's transmitter. It ranks the faults by how many homes depend on each link.

    stet build          # writes tmp/main, which you can install as linkcheck
    tmp/main example    # takes roof files, or folders of .roof files

```text
6 roofs, 10 radios, 5 links: 2 good, 2 broken, 1 with interference.
Cut off from the internet now: 3 homes (Ca l'Andreu, La Granja).

1. Ajuntament/riu <-> El Molí/poble has interference.
   Cut off without it: 7 homes (El Molí, La Granja).
   Ajuntament/riu, on 5180 MHz (20 wide), gets its partner at -56.8 dBm, and also hears:
     La Granja/era at -78.5 dBm, on 5180 MHz (20 wide)

2. Ca l'Andreu/ermita <-> Ermita/masies is broken.
   Cut off without it: 2 homes (Ca l'Andreu).
   Ca l'Andreu/ermita points at 255°, but its partner is at 285.1°: 30.1° off the center of its 20° beam.

3. El Molí/granja <-> La Granja/molí is broken.
   Cut off without it: 1 home (La Granja).
   El Molí/granja is on 5220 MHz (20 wide), but La Granja/molí is on 5240 MHz (20 wide).
```

`--all` lists the good links too, and doesn't shorten lists to five. The exit code is 0 if all is
well, 1 if there's a fault or a roof is cut off, 2 if the input can't be used, and 3 if the
report couldn't be written. A closed pipe, as with `| head`, ends it quietly with 141.

## Planning channels

`--plan LIST` says which radios to retune. The list has the channels that you may move to, each a
Wi-Fi number, which is 20 MHz wide, or CENTER/WIDTH in MHz. The report and the exit code stay those of
today's network, and no file is changed. `tmp/main example --plan 100,104,5590/40` adds:

```text
Channel plan:
   1. For Ajuntament/riu <-> El Molí/poble, move to 5500 MHz (20 wide):
      La Granja/era
   2. For El Molí/granja <-> La Granja/molí, move to 5520 MHz (20 wide):
      El Molí/granja
      La Granja/molí
After the plan: 4 good, 1 broken, 0 with interference, 2 homes cut off.
```

Radios that `partner:` lines join are a **group**, such as a sector and its clients. A link has
**channel trouble** if its ends disagree on the channel, or either hears an outside transmitter. A step
clears one link's trouble by putting its group, or a neighbor's, on one listed channel. It's allowed if:
- No radio of the group names a partner that doesn't exist.
- The channel is in the band of every radio of the group, and has the width of at least one.
- Afterwards no radio of the group hears, or is heard by, one outside it on an overlapping channel, even
  a hotspot, and none of the group's links has channel trouble.
- No signal between the group's partners that reached the sensitivity falls below it.

Faults are taken in the report's order. Make the steps in theirs, and stop after any of them.

The plan has two limits. Antennas are taken as they point today, so plan again after you turn one. And
a cure that needs two groups to move at once isn't found, so "No step clears" doesn't mean that nothing
could.

## Just my roof

`--roof NAME` prints a page for one volunteer. The name is matched as in a `partner:` line, and one that
no roof has gives exit code 2. `tmp/main example --roof "la granja" --plan 100,104,5590/40` prints:

```text
6 roofs, 10 radios, 5 links: 2 good, 2 broken, 1 with interference.
Cut off from the internet now: 3 homes (Ca l'Andreu, La Granja).
Faults that concern La Granja: 2 of 3.

1. Ajuntament/riu <-> El Molí/poble has interference.
   Cut off without it: 7 homes (El Molí, La Granja).
   Ajuntament/riu, on 5180 MHz (20 wide), gets its partner at -56.8 dBm, and also hears:
     La Granja/era at -78.5 dBm, on 5180 MHz (20 wide)

3. El Molí/granja <-> La Granja/molí is broken.
   Cut off without it: 1 home (La Granja).
   El Molí/granja is on 5220 MHz (20 wide), but La Granja/molí is on 5240 MHz (20 wide).

Channel plan:
   1. For Ajuntament/riu <-> El Molí/poble, move to 5500 MHz (20 wide):
      La Granja/era
   2. For El Molí/granja <-> La Granja/molí, move to 5520 MHz (20 wide):
      El Molí/granja
      La Granja/molí
After the whole plan: 4 good, 1 broken, 0 with interference, 2 homes cut off.
```

A fault **concerns** a roof if its heading names the roof, either end hears one of the roof's radios, or
the roof is cut off without it, even where a shortened list doesn't show that. Faults and steps keep their
numbers and their words. The first two lines, the counts after the plan and the exit code are still the
whole network's. `--all` lists just the good links with an end on the roof.

A step is shown if it retunes a radio of the roof, or one that's an end of a shown fault or is heard in
one. It may take a channel that an earlier step frees. If a link's end would then hear a new outside
transmitter without that earlier step, it's shown too. So you can get just your page's steps made, in
their order, and stop after any of them.

## A roof's file

Each volunteer keeps one UTF-8 file. example/ has six.

```text
roof: Can Puig
latitude: 42.1250           # degrees north
longitude: 2.3200           # degrees east
homes: 3                    # the homes that this roof serves
gateway: no                 # optional: yes if this roof has its own way to the internet

radio: ermita               # repeat from here for each radio
  direction: 251            # degrees clockwise from true north
  beam: 20                  # the whole width in degrees, or 360 for all round
  channel: 132              # a 2.4 or 5 GHz Wi-Fi number, or a center such as 5660 MHz
  width: 20                 # optional: MHz. Above 20, the channel has to be a center in MHz
  power: 20                 # optional: dBm
  gain: 18.3                # optional: dBi, or else estimated from the beam
  partner: Ermita/masies    # ROOF/RADIO, on a line each. A hotspot has none
```

A center has to lie in one of the network's bands, edges included: 2400 to 2500, 4900 to 7125,
24000 to 24250 or 57000 to 71000 MHz. Any other is a mistake. A slip that lands inside a band, such
as 5810 for 5180, can't be caught as one.

## What's checked

A link **works** if its ends name each other, have the same center and width, lie within each
other's beams, and hear each other. Otherwise it's **broken**. It has **interference** if either end
hears an outside transmitter on an overlapping channel. A link with interference still carries traffic.
What a hotspot hears isn't checked, and nor is a link whose partner is missing.

A home counts against a link that it can't do without. If it's cut off now, it also counts against
each broken link on its planned routes that need the fewest repairs.

    signal in dBm = power + both antennas' gains - loss
    loss = 32.45 + 20 × log10(km) + 20 × log10(MHz)

An antenna has 25 dB less gain outside its beam, and a receiver hears -85 dBm or more. To supply
other numbers, use `--loss-base`, `--loss-distance`, `--loss-frequency`, `--off-beam` and
`--sensitivity`, as in `tmp/main example --loss-distance 25 --sensitivity -80`. Heights, hills and
trees are ignored. NOTES.md has the finer rules.

## What's proved, and what's tested

Proved, for every check that runs to its end:
- Given usable options, and no `--roof` that's unknown, the network is judged exactly when every file can
  be read, parses and describes a roof of its own, and then it has just those roofs. Otherwise there's a
  message for each bad file, and the exit code is 2. Finding the files, what counts as a mistake in one,
  and printing the messages are only tested.
- No radio is accepted with a center outside the bands, or with a channel that reaches below 0 MHz.
  That a file with real channels is accepted, and what a refusal says, are only tested.
- Each `partner:` line has exactly one link, which two radios share if they name each other, and there
  are no other links. It leads to the radio that was named, and a partner is only called missing if
  there's none. Splitting a file into lines and sections, and which spellings are one name, are only
  tested.
- A link works exactly when its ends exist, name each other, agree on the channel, lie within each
  other's beams and hear each other. Which reasons are given for a broken one is only tested.
- A transmitter is never blamed unless it shares a frequency with the end that hears it.
- If both ends of a link exist, each one's list has every outside transmitter that overlaps and is
  loud enough, and no other, once each and loudest first.
- A link is a fault, and listed once, exactly when it's broken or has interference.
- No roof is counted as cut off by a fault while another working route remains. Every roof that
  depends on the link, by the rule in NOTES.md, is counted, and the fault's homes are those roofs' sum.
- A roof that's cut off now counts against every broken link on its planned routes that have the
  fewest broken links. So if it has any planned route, it counts against at least one.
- A roof is listed as cut off now exactly when no chain of working links leads from it to a gateway.
- Faults go by most homes, then broken before interference, then by name, and the list that the good
  links are taken from goes by name. That those names are the heading's, in its order, and how their
  case and accents count, is only tested. So is which end of a link is shown first.
- Once the report is written, the exit code is 0 if there's no fault and no roof is cut off, and
  otherwise 1. That goes by today's network, with or without a plan. A list of channels that's refused
  gives 2 and no report. Which lists are refused is only tested.
- No step of a plan breaks a working link, or makes a link's end hear an outside transmitter that it
  didn't, once the earlier steps are made. The radios that are judged for "After the plan" are today's,
  with just those that the steps list retuned. The rest of the plan is only tested: the other conditions
  on a step, that it clears its link, which step is chosen, that none is left, and the counts.
- The name given to `--roof` finds its roof if there is one, and otherwise gives 2 and no report. The
  faults that are picked for a roof are exactly those that concern it, by their whole lists, and keep
  their order. Every step that retunes one of its radios, or one in those faults, is picked too.
- If only the steps picked for a roof's page are made, in order, none breaks a working link or makes a
  link's end hear an outside transmitter that it didn't. That no earlier step is added without need is
  only tested. So are the page's good links and "No step clears" lines, and that what's picked is
  printed, word for word as without `--roof`.

The proofs take bearings and signal strengths as the program works them out. That arithmetic is only
tested, and so are the options that supply the formula. The proofs stop at the findings, so the
report's text is only tested. So is the rule that the order of the files, their radios and their
partners doesn't change the report or the plan. Indexes and sums that aren't proved safe are checked
at run time.

The tests compare the whole report with a plain model, which has its own geometry, on valleys of up
to 8 roofs and 12 planned links. Those are drawn with varied places, gateways, channel widths, powers,
beams, formulas and missing partners. Other tests put a slip on each line of a few such valleys, and
run a chain of 3,000 roofs, a sector with 6,000 clients and other lopsided networks. Time and memory
grow with the square of the network: that chain takes under a second, that sector about 2 seconds,
and a chain of 10,000 roofs takes 6 to 9 seconds and 600 MB.

Plans are compared with a model that tries every group on every channel, on such valleys with hotspots
added. Their printed steps are also typed into the files, to check each stage and the final counts. With
eleven channels, 3,000 roofs with a thousand faults or more are planned in 1 to 5 seconds. If their
6,000 radios all share one channel, the report alone takes about 8 seconds, and with a plan 15 to 20.
Planning grows with the square too, so the chain of 10,000 roofs, all faults, takes over a minute.

Every roof's page is compared with one that's cut from the whole printed report and plan, on such valleys
and on crowded ones of 12 roofs. The model makes the page's steps, to see which earlier ones they need.
The whole network is still checked and planned, so a page takes at least as long as the whole report.
