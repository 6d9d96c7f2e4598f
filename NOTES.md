# Notes

## Open questions about the spec
- **Which formula is the "supplied" one?** The spec gives none. The program uses the usual
  log-distance formula, with free space as its default, and options supply other coefficients.
- **What does a link that's already broken cost?** The spec asks who "would lose their route". A
  home counts against a link if it has no working route without that link, and either the link
  would give it one, or every planned route of the home needs the link. Without that last part,
  two broken links in a row would each look harmless.
- **Is a link with interference a working route?** Here it is. It's reported and ranked as a fault,
  but nobody is called cut off because of it.
- **Are the channel and the beams all that a link needs?** The spec says "only when". Here each end
  also has to name the other as a partner, and to hear it.
- **Do heights matter?** The spec names none, so beams are horizontal and hills block nothing.

## Rules that must always hold
1. A link passes only when both ends agree on the channel and each lies within the other's beam.
2. Channels that don't overlap are never blamed for interference.
3. No outside transmitter that my receiver would hear on an overlapping channel is missed.
4. A home counts as cut off only when no other working route remains.
5. Every fault is reported, and those that would cut off the most homes come first.
6. A mistake in my file is pointed out, and never turned into a verdict on the network.

## Other rules
- If any file has a mistake, there's no report. The first mistake found in each file is listed.
- A partner that doesn't exist is a broken link, and not a mistake in a file. Such a link isn't
  checked for interference. If the partner's roof is unknown too, no home is counted against it.
- A radio with no partner can interfere with others, but what it hears isn't reported.
- Radios that name each other on one channel take turns. So a sector's clients aren't blamed for
  interfering with that sector's other links.
- Channels that only touch don't overlap. Any overlap counts in full.
- A beam includes its edges. Bearings are rounded to 0.01°, and signals to 0.1 dB.
- Radios on one roof are wired together, and can't be partners. They count as 3 m apart, and as
  outside each other's beams unless a beam is 360°. Roofs at the same position can't be linked.
- A weak signal is only reported once both antennas point the right way.
- A missing gain is 10 × log10(27000 / (beam × the lesser of beam and 30)) dBi, up to 60.
- Among faults with equal homes, broken links come first, and then they go by name.
- A home that's two or more repairs away from each of several separate planned routes may count
  against none of those links. It's still listed as cut off now.
- Names match whatever their case, and whether an apostrophe is curled. Accents count. A name can't
  hold `/` or `#`, which begins a comment.
- A number can have a decimal comma. Angles take two decimals, and power and gain take one.
- In a folder, hidden files and subfolders aren't read, and a symbolic link can't lead out of it.
