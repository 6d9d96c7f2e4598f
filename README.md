# linkcheck

Checks a community network's rooftop radios for links that point the wrong way, disagree about
channels or hear a neighbor's transmitter. It ranks the faults by how many homes depend on each link.

    stet build          # writes tmp/main, which you can install as linkcheck
    tmp/main example    # takes roof files, or folders of .roof files

```text
6 roofs, 10 radios, 5 links: 2 good, 2 broken, 1 with interference.
Cut off from the internet now: 3 homes (Ca l'Andreu, La Granja).

1. Ajuntament/riu <-> El Molí/poble has interference.
   Cut off without it: 7 homes (El Molí, La Granja).
   Ajuntament/riu, on 5180 MHz (20 wide), gets its partner at -56.8 dBm, and also hears:
     La Granja/era at -78.5 dBm, on 5180 MHz (20 wide)

2. Ca l'Andreu/ermita <-> Ermita/masies is broken.
   Cut off without it: 2 homes (Ca l'Andreu).
   Ca l'Andreu/ermita points at 255°, but its partner is at 285.1°: 30.1° off the center of its 20° beam.

3. El Molí/granja <-> La Granja/molí is broken.
   Cut off without it: 1 home (La Granja).
   El Molí/granja is on 5220 MHz (20 wide), but La Granja/molí is on 5240 MHz (20 wide).
```

`--all` lists the good links too, and doesn't shorten lists to five. The exit code is 0 if all is
well, 1 if there's a fault or a roof is cut off, 2 if the input can't be used, and 3 if the
report couldn't be written.

## A roof's file

Each volunteer keeps one UTF-8 file. example/ has six.

```text
roof: Can Puig
latitude: 42.1250           # degrees north
longitude: 2.3200           # degrees east
homes: 3                    # the homes that this roof serves
gateway: no                 # optional: yes if this roof has its own way to the internet

radio: ermita               # repeat from here for each radio
  direction: 251            # degrees clockwise from true north
  beam: 20                  # the whole width in degrees, or 360 for all round
  channel: 132              # a 2.4 or 5 GHz Wi-Fi number, or a center such as 5660 MHz
  width: 20                 # optional: MHz. Above 20, the channel has to be a center in MHz
  power: 20                 # optional: dBm
  gain: 18.3                # optional: dBi, or else estimated from the beam
  partner: Ermita/masies    # ROOF/RADIO, on a line each. A hotspot has none
```

## What's checked

A link **works** if its ends name each other, have the same center and width, lie within each
other's beams, and hear each other. Otherwise it's **broken**. It has **interference** if either end
hears an outside transmitter on an overlapping channel. A link with interference still carries traffic.

    signal in dBm = power + both antennas' gains - loss
    loss = 32.45 + 20 × log10(km) + 20 × log10(MHz)

An antenna has 25 dB less gain outside its beam, and a receiver hears -85 dBm or more. To supply
other numbers, use `--loss-base`, `--loss-distance`, `--loss-frequency`, `--off-beam` and
`--sensitivity`, as in `tmp/main example --loss-distance 25 --sensitivity -80`. Heights, hills and
trees are ignored. NOTES.md has the finer rules.

## What's proved, and what's tested

Proved, for every check that runs to its end:
- A link passes only when both ends agree on the channel, and each one's bearing lies within the
  other's beam. Working out bearings from positions is only tested.
- A transmitter is never blamed unless it shares a frequency with the end that hears it.
- The search for what one receiver hears misses no outside transmitter that overlaps and is loud
  enough. The estimate of its strength, who counts as an outsider, and that both ends of each link
  are searched, are only tested.
- No roof is counted as cut off by a fault while another working route remains, and the search for
  routes finds one exactly when there is one. Turning links into pairs of roofs, and adding up the
  homes, are only tested.
- Faults go by most homes, then broken before interference, then by name, and the list that the good
  links are taken from goes by name. That those names are the heading's, in its order and whatever
  their case, is only tested.

Reading the files, pairing radios into links, and the report's text are only tested. So is the rule
that the order of the files, their radios and their partners doesn't change the report. The tests also
compare the printed report with a plain model on generated valleys, and run a chain of 3,000 roofs.
Time and memory grow with the square of the network: that chain takes half a second, and one of
10,000 roofs takes 6 seconds and 600 MB.
