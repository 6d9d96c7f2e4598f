# Reviews

## 2027-01-09, after `--roof`

No bug was found.

### What was tried, on the built tool
- The 30 given cases, which pass.
- 6,000 random valleys of up to 11 roofs, with sectors, hotspots, missing radios and shuffled files,
  against a model written for this review. The faults, their order, the roofs cut off, the signals heard
  and all 4,480 steps agreed. Typing a plan in gave its counts, and no more steps.
- All 39,076 pages of those valleys. Each had the right faults, word for word, and every step that the
  ticket asks for. Making just a page's steps harmed no link, and cleared the channel trouble of each
  shown fault that has no "No step clears".
- Names with other cases, accents, apostrophes, spaces and invisible characters. Odd numbers, lists and
  formulas. An empty file, UTF-16, two roofs in one file, a file given twice, one cut at every byte,
  symbolic links, a named pipe, a full disk, and the report fed back in.
- Towns and sectors of about 3,000 roofs, with 25 channels to plan from: under 6 s each. The slowest
  was one group of 1,500 radios in a chain, which no channel suits: 1.4 s, or 38 s with a plan.

### For the owner to decide
Each of these was seen, and follows a written rule or looks deliberate. The worst is first.

1. **A roof that's cut off can get a page that doesn't say so.** Roof A's uplink has `partner: Gait/n`,
   a slip for the gateway Gate, which doesn't name A. B, C, D, E, F and Z are good clients of A's sector.
   No home counts against a link to an unknown roof, so all that `--roof Z` prints after its first line is:

       Cut off from the internet now: 7 homes (A, B, C, D, E and 2 more).
       Faults that concern Z: 0 of 1.

   Z's volunteer sees neither their outage nor the link to mend. Should a page say when its roof is cut off?
2. **A page's steps can land on a neighbor's hotspot, which the whole plan never does.** Bar's 0 dBm
   hotspot is on channel 100, and troubles Bar's own link, which points east. From 6 km south, Sud points
   north at Pla, and those two are on 36 and 40. With `--plan 100,104`, step 1 moves the hotspot to 104,
   and step 2 moves Sud and Pla to 100. `--roof Sud` shows only step 2. Made alone, it has the hotspot
   hear Sud at -80.5 dBm, by the README's formula. Rule 10 only protects a link's ends. Should the page
   show step 1 too?
3. **A page can have more steps than the ticket says.** That's the first open question in NOTES.md. It
   happened on 52 of the 39,076 pages.
4. **A roof's file with another ending is passed over without a word.** Rename example/ermita.roof to
   ermita.roof.txt, as some editors would. The folder then gets a report with 4 broken links and 6 homes
   cut off, where it had 2 and 3. Should a name that holds `.roof` be pointed out?
5. **Some invisible characters are refused, though NOTES.md says that they don't count.** These are the
   marks of text direction, such as U+200E, which a pasted name can bring. One before the name in
   `partner: Ermita/masies` stops the whole report with "partner should be ROOF/RADIO", and one before
   `La Granja` in `--roof` gives "no file describes a roof named". A tab inside a name is refused too.
   Each message shows the character as �. Should they be ignored, or should NOTES.md name them?
6. **Of two `--plan` or two `--roof` options, the first is dropped without a word.** On example/,
   `--plan 100 --plan 104` says that no step clears El Molí's link to La Granja, which `--plan 100,104`
   clears. Should a repeat be refused?

## 2027-01-09, a second look

No bug was found. This review went where the first didn't, and the first one's six cases still await a decision.

### What was tried, on the built tool
- 8,000 random valleys of up to 22 roofs, against a new model that writes the whole text: each reason for
  a broken link, the shortened lists, the good links and the plan. They had all four bands, channels that
  partly overlap, other formulas, partners on a beam's edge, roofs at one position, and places by the pole,
  the equator and 180°. Every line and exit code agreed, over 82,111 faults and 6,159 steps.
- Three volunteers who work through their own pages at the same time, with their steps shuffled together,
  in 1,474 of those valleys. No link was harmed.
- File and folder names that aren't UTF-8, or hold a line break or shell characters. Paths through `..` and
  links, `/dev/stdin`, a loop of links, a closed output, and 10,000 paths with 256 open files allowed.
- Meshes of all-round radios on one channel. With 1,000 roofs that each name 8 or more neighbors, the
  report takes 3 s. With 3,000 roofs and 10,676 links it takes 20 s and 1.4 GB, or 41 s and 2.7 GB with a
  plan and a page. With 300 roofs that all name each other it takes 27 s.

### For the owner to decide
Each of these was seen, and follows a written rule or looks deliberate. The worst is first.

1. **A leftover `partner:` line can hide the repairs that a roof really needs.** In example/, turn
   Ajuntament/riu to 150°, so that La Granja is behind two broken links. Its page shows both. Now add
   `partner: Ajuntament/vell`, a radio that doesn't exist, to La Granja/molí. Rule 8 takes that for a route
   with one repair. So the page loses Ajuntament/riu <-> El Molí/poble, and says of La Granja's real link
   "No home is known to depend on it." Should a link to a missing radio displace routes whose radios exist?
2. **A slip in a position is reported as antennas that point the wrong way.** Give Ermita `latitude: 24.1200`
   for 42.1200. Both good links become broken, and three neighbors are told that their antennas are 71° to
   180° off. Nothing says that the partner is 2,000 km away, since a broken link shows no distance, and a
   weak signal is held back until the aim is right. `longitude: 23.240` for La Granja also makes the top
   fault vanish. Rule 6 says that a mistake is never turned into a verdict. Should a link that would be too
   weak even if well aimed say so?
3. **A leftover `partner:` line can have the plan retune good links for nothing.** A to B on channel 36, and
   C to D on 40, are good 1 km links that run north, 4 km apart. A's radio also names D's, which doesn't
   name it. `--plan 100` moves all four radios to one channel, and the counts stay at 2 good and 1 broken.
   B's page has the step, under "Faults that concern B: 0 of 1." Deleting the line is all that's needed.
   Should a step be offered for a link that isn't named back?
4. **Doing all that one report says can put interference on a good link.** Sud (42, 2) and Pla (42.01, 2) are
   on 36 and 40, and Sud points at 90°. Est (42.02, 2) has a good link on 100 to Oest (42.02, 1.98). All
   beams are 20°. The report says that Sud's partner is at 0°, and `--plan 100,104` moves Sud and Pla to 100.
   With both done, Est and Sud hear each other at -82.6 dBm, which 104 would have avoided. README.md says
   to plan again after turning an antenna, but the report doesn't. Should such a step carry a warning?
5. **A `#` in a name cuts it short without a word, so a wrong partner can pass.** Call Ermita's sector
   `sector #1`, and have Can Puig name `Ermita/sector #2`. Both are read as `sector`, and the link is good.
   A file with `roof: Casa #3` is accepted too, but `--roof "Casa #3"` says that no file describes it.
   Should a `#` that's followed at once by a digit be pointed out?
6. **A link that's drowned out still counts as a route.** A 5.6 km link gets its partner at -65.0 dBm, and a
   hotspot on its own roof and channel at -39.0 dBm. It's listed as a fault, but under "Every home has a
   working route to the internet." Should interference that's louder than the partner break a link?
