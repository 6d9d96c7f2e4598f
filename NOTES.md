# Notes

## Rules that must always hold
1. A link passes only when both ends agree on the channel and each lies within the other's beam.
2. Channels that don't overlap are never blamed for interference.
3. If both of my link's radios exist, no outside transmitter that either would hear on an overlapping
   channel is missed.
4. A home counts as cut off only when no other working route remains. It then counts against a link if
   that link would give it one, if every planned route needs that link, or if the link is broken and lies
   on a planned route that needs the fewest repairs. Routes that tie all count, and one with more repairs
   adds nothing. That's judged twice: as the files stand, and as if every `partner:` line that isn't named
   back were deleted, including those whose roof or radio doesn't exist. A home counts, once, if either
   says so. So such a line never takes a home off a link's count.
5. Without `--roof`, every fault is reported. Faults go by most homes, then broken before interference,
   then by name.
6. A mistake in my file, such as a center outside the bands, is pointed out, and never turned into a
   verdict on the network.
7. The report and the plan are the same in whatever order I give my files, their radios or a radio's
   partners.
8. We may stop after any step of a plan: no step breaks a working link, or makes a link's end hear an
   outside transmitter that it didn't. That goes for the steps on a roof's page too, if only they're made.
9. Once a plan's steps are typed into the files, the report has the counts that "After the plan" gave,
   and the same list gives no more steps.
10. My page leaves out no fault that concerns my roof, even if a shortened list hides my roof or its radio.
    Each fault and step on it is word for word as it is without `--roof`, and in the same order.
11. My page says that my roof is cut off exactly when it has no working route.

## Other rules

### Files and options
- A file with several mistakes is listed with just the first that's found.
- A number in a file can have a decimal comma, but an option's can't. Angles take two decimals, and
  power and gain take one.
- Lines end with LF or CR LF. Any other break within a line is a mistake, even in a comment.
- In a folder, hidden files and subfolders aren't read, and a symbolic link can't lead out of it.
- The mistake for a center of 177 MHz or less has a hint, since it's likely to be a channel's number.
- A missing gain is 10 × log10(27000 / (beam × the lesser of beam and 30)) dBi, up to 60.
- If an option is repeated, the last one counts.

### Names
- In matching and in order, a name's case doesn't count, a curled apostrophe or ´ is an apostrophe,
  and ŀ or Ŀ is l·. Any run of spaces counts as one, and invisible characters don't count. Two roofs,
  or two radios of a roof, that differ only so are duplicates. Accents and the dot · do count in
  matching, so Moli and Molí are two roofs.
- A name can't hold `/`, or `#`, which begins a comment. One with a tab or a mark of text direction,
  such as U+200E, inside it is refused.
- Two names, of roofs or of radios, are compared first with their accents and the dot · left off, so
  à goes as a, ç as c, ñ as n and l·l as ll. Those only settle a tie: Moli, Molí, Moli Nou, and Cella,
  Cel·la, Celler.
- "By name" means by a link's heading: the first end's roof, then its radio, then the second end's
  roof, then its radio. Of two ends that name each other, the one whose name comes first is shown first.
  A partner that doesn't exist goes by the name that was typed.

### Links
- A partner that doesn't exist is a broken link, and not a mistake in a file. If the partner's roof is
  unknown too, no home is counted against it.
- A sector's client takes turns with it, and isn't an outside transmitter, even while its own link is broken.
- Channels that only touch don't overlap. Any overlap counts in full.
- A beam includes its edges. Bearings are rounded to 0.01°, and signals to 0.1 dB.
- Radios on one roof are wired together, and can't be partners. They count as 3 m apart, and as
  outside each other's beams unless a beam is 360°. Roofs at the same position can't be linked.
- A weak signal is only reported once both antennas point the right way. Until then, the roofs are called
  too far apart, just before the first "points at" line, if either end would get its partner below the
  sensitivity even with both in each other's beams. That's by the run's formula, on the channel that each
  one sends on today. Exactly the sensitivity is enough.

### Plans
- An item of `--plan` is read as a file's `channel:` and `width:` are, so spaces around it don't count.
  A center needs its width. The first item that's empty or refused is quoted, and no file is read.
- A step's signals are those between any two radios of which either names the other, both ways, even
  if their link is broken.
- Each step of a plan is for the first fault, in the order of today's report, whose channel trouble one
  allowed step clears entirely. Of that fault's steps, it's the one that changes the fewest radios, then
  a neighbor's group before the link's own, then the channel listed first.
- A step lists just the radios that change, by name, and is never shortened. Each link that's left with
  channel trouble follows the steps, in the report's order. The counts after the plan always come last.

### Pages
- `--roof` is looked up once the files are known to be usable. A name that no roof could have, such as an
  empty one, is refused like any other that's unknown. So is one that only `partner:` lines give.
- A heading names my roof even if the radio that it gives there doesn't exist. An end only "hears" my
  radio as an outside transmitter, so another client's fault doesn't concern me just because we share a
  sector.
- A chain of links can't pass through an unknown roof, so two roofs aren't joined just because both name
  the same one. A link that isn't named back, or whose radio is missing, does join its two roofs.
- An earlier step that's shown because my page's steps need it brings those that it needs in turn. It
  brings no fault and no "No step clears" with it.
- Whether a step leaves its link broken goes by the whole plan, even on a page that hides other steps.
- If no link in the whole network has channel trouble, a roof's page says `No channel needs changing.`,
  and not `No step concerns …`.
