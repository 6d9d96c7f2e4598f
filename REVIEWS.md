# Reviews

## 2027-01-09, after `--roof`

No bug was found.

### What was tried, on the built tool
- The 30 given cases, which pass.
- 6,000 random valleys of up to 11 roofs, with sectors, hotspots, missing radios and shuffled files,
  against a model written for this review. The faults, their order, the roofs cut off, the signals heard
  and all 4,480 steps agreed. Typing a plan in gave its counts, and no more steps.
- All 39,076 pages of those valleys. Each had the right faults, word for word, and every step that the
  ticket asks for. Making just a page's steps harmed no link, and cleared the channel trouble of each
  shown fault that has no "No step clears".
- Names with other cases, accents, apostrophes, spaces and invisible characters. Odd numbers, lists and
  formulas. An empty file, UTF-16, two roofs in one file, a file given twice, one cut at every byte,
  symbolic links, a named pipe, a full disk, and the report fed back in.
- Towns and sectors of about 3,000 roofs, with 25 channels to plan from: under 6 s each. The slowest
  was one group of 1,500 radios in a chain, which no channel suits: 1.4 s, or 38 s with a plan.

### For the owner to decide
Each of these was seen, and follows a written rule or looks deliberate. The worst is first.

1. **A roof that's cut off can get a page that doesn't say so.** Roof A's uplink has `partner: Gait/n`,
   a slip for the gateway Gate, which doesn't name A. B, C, D, E, F and Z are good clients of A's sector.
   No home counts against a link to an unknown roof, so all that `--roof Z` prints after its first line is:

       Cut off from the internet now: 7 homes (A, B, C, D, E and 2 more).
       Faults that concern Z: 0 of 1.

   Z's volunteer sees neither their outage nor the link to mend. Should a page say when its roof is cut off?
2. **A page's steps can land on a neighbor's hotspot, which the whole plan never does.** Bar's 0 dBm
   hotspot is on channel 100, and troubles Bar's own link, which points east. From 6 km south, Sud points
   north at Pla, and those two are on 36 and 40. With `--plan 100,104`, step 1 moves the hotspot to 104,
   and step 2 moves Sud and Pla to 100. `--roof Sud` shows only step 2. Made alone, it has the hotspot
   hear Sud at -80.5 dBm, by the README's formula. Rule 10 only protects a link's ends. Should the page
   show step 1 too?
3. **A page can have more steps than the ticket says.** That's the first open question in NOTES.md. It
   happened on 52 of the 39,076 pages.
4. **A roof's file with another ending is passed over without a word.** Rename example/ermita.roof to
   ermita.roof.txt, as some editors would. The folder then gets a report with 4 broken links and 6 homes
   cut off, where it had 2 and 3. Should a name that holds `.roof` be pointed out?
5. **Some invisible characters are refused, though NOTES.md says that they don't count.** These are the
   marks of text direction, such as U+200E, which a pasted name can bring. One before the name in
   `partner: Ermita/masies` stops the whole report with "partner should be ROOF/RADIO", and one before
   `La Granja` in `--roof` gives "no file describes a roof named". A tab inside a name is refused too.
   Each message shows the character as �. Should they be ignored, or should NOTES.md name them?
6. **Of two `--plan` or two `--roof` options, the first is dropped without a word.** On example/,
   `--plan 100 --plan 104` says that no step clears El Molí's link to La Granja, which `--plan 100,104`
   clears. Should a repeat be refused?
