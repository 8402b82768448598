# Notes

## Open questions about the spec
- **When is "no whole seam is ready" judged?** Here, at the beginning of a sitting. So if a quilt has twelve separate pinwheel blocks, one sitting starts a partial seam in each. Judged after every single seam, the blocks would be sewn one after another, in sixty sittings and not five.
- **What if two listed seams cross,** as a nine-patch's do? They can't both be sewn in one run. Here one runs through, and the other becomes shorter seams (3.1, 3.2, …), each of which is completed exactly once.
- **Are set-in (Y) seams wanted?** The spec speaks only of whole and partial seams, so a quilt that needs one is refused.

## Rules that must always hold
1. Every seam is completed exactly once.
2. A partial seam has one start and, in a later sitting, one finish.
3. I'm asked to start a partial seam only when no whole seam is ready.
4. I never have to unpick: a seam is completed only when each of its sides is one whole unit, and never across the open end of a partial seam.
5. The seams of one sitting can be sewn in any order, because no two of them touch the same unit.
6. A unit that's continued on another page keeps its letter, and no two units share a letter.
7. Every partial seam is clearly marked, even on a black-and-white printer.
