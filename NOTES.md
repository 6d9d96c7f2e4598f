# Notes

## Open questions about the spec
- **Which formula is the "supplied" one?** The spec gives none. The program uses the usual
  log-distance formula, with free space as its default, and options supply other coefficients.
- **What does a link that's already broken cost?** The spec asks who "would lose their route". A
  home counts against a link if it has no working route without that link, and either the link
  would give it one, or every planned route of the home needs the link. Without that last part,
  two broken links in a row would each look harmless.
- **Is a link with interference a working route?** Here it is. It's reported and ranked as a fault,
  but nobody is called cut off because of it.
- **Are the channel and the beams all that a link needs?** The spec says "only when". Here each end
  also has to name the other as a partner, and to hear it.
- **Do heights matter?** The spec names none, so beams are horizontal and hills block nothing.

## Rules that must always hold
1. A link passes only when both ends agree on the channel and each lies within the other's beam.
2. Channels that don't overlap are never blamed for interference.
3. No outside transmitter that my receiver would hear on an overlapping channel is missed.
4. A home counts as cut off only when no other working route remains.
5. Every fault is reported, and those that would cut off the most homes come first.
6. A mistake in my file is pointed out, and never turned into a verdict on the network.
