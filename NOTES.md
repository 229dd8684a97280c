# Notes

## Open questions
- **Should there be a limit on the size that a slice's header gives?** Today there's none, and each byte of a first sending is progress. So a scanner that gives a new slice an absurd size, and then repeats itself, keeps the worker waiting until it has sent that many bytes. Rules 9 and 10 pull apart there, and I kept 10. The alternative is not to count bytes beyond the right size.

## Rules that must always hold
1. Every dense cell that arrives is counted once, in one object, whose box is the smallest that holds it.
2. I get the same objects whatever the slab size and the number of workers.
3. Branches that meet in a later slice are one object, and things that never touch are not.
4. An object is marked incomplete if it touches a missing slice or was cut off by draining, and only then.
5. A damaged slice is never used. It's requested again, and one that doesn't come can't hold up the scan for good, whatever else the scanner sends.
6. The worker holds only a few slabs. The scanner is paused before it sends more than fits.
7. I hear of an object soon after it ends, and never while it could still grow.
8. A scanner that answers every request, at once or in turn, and never takes `--timeout` over a slice, gives me the same objects for any slab size, number of workers or number of slabs held. Its time on skipped slices and unasked copies counts toward the next slice.
9. A scanner that has stopped scanning, and that I haven't paused, can't keep the worker waiting for good by repeating itself.
10. `--idle-timeout` never fails a scanner that has made progress within that time, however long its whole slice takes. Nor does it fail one that's paused or has ended.

## Other rules
- Cells touch when they share a face, and not at an edge or a corner.
- An object at either end of the core, or at its side, is complete.
- Memory is full when `--max-slabs` slabs are held, and not at a number of bytes.
- One run reads one core over one connection. The worker doesn't reconnect.
- Objects are printed in the order of their last slice, then their first slice, then the rest of their box and their volume. So the output is the same byte for byte, whatever the slabs and workers.
- An object is printed once the slab with the slice after its last one has been joined.
- There's no smallest object. A single dense cell is reported.
- A missing slice is logged when its slab is joined, just before that slab's objects are printed. So the log and the output can share a pipe.
- A missing slice divides an object, and the parts on its two sides are reported separately.
- A damaged answer uses up a retry, and the next request goes at once. A slice that comes after it was given up is ignored, and so is a second copy.
- Whatever comes for a slice while a request for it is unanswered counts as an answer, even if the slice is no longer needed. The protocol can't tell an answer from a copy.
- Draining doesn't wait for requested slices, which count as missing. It does wait for the output to be read, and a second Ctrl-C ends it at once. It waits only about five seconds for a log that isn't being read, and then drops the log's lines.
- If the scanner has already said where the core ends, draining cuts nothing off.
- The scanner has `--timeout` to accept the connection, and `--idle-timeout` for its whole greeting.
- With `--retries 0`, a skipped slice that comes late isn't used, but it's a first sending, and so it's progress.
- Once the scanner has greeted, time when the worker is held up, as by Ctrl-Z or a log that isn't read, doesn't count against it. One hold-up uses at most a tenth of a timeout, or 10 ms if that's more.
- No more slabs are labeled at once than there are processors, whatever `--workers` says.
- A reader that's slow to take the output pauses the scanner.
- Requests that the connection has no room for wait in the worker. If the scanner then neither reads nor sends for `--timeout`, it has failed.
- When the scanner hangs up, all that has arrived is still read, even if a write to it fails first.
- Only a slice's cells can be damaged. A line that can't be read or is over 80 bytes, a slice beyond the pause or the end, or a connection that closes early is a failure of the scanner.
