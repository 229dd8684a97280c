# Notes

## Open questions
- **What does the real scanner speak?** The spec doesn't say, so the worker has a small TCP protocol of its own, with one byte for each density.
- **Do cells that meet only at an edge or a corner touch?** Here they don't: cells touch when they share a face.
- **Is an object at either end of the core, or at its side, incomplete?** Here it isn't, since nothing more of it could have been scanned.

## Rules that must always hold
1. Every dense cell that arrives is counted once, in one object, whose box is the smallest that holds it.
2. I get the same objects whatever the slab size and the number of workers.
3. Branches that meet in a later slice are one object, and things that never touch are not.
4. An object is marked incomplete if it touches a missing slice or was cut off by draining, and only then.
5. A damaged slice is never used. It's requested again, and one that doesn't come can't hold up the scan for good.
6. The worker holds only a few slabs. The scanner is paused before it sends more than fits.
7. I hear of an object soon after it ends, and never while it could still grow.
