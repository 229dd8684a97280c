# Notes

## Open questions
None.

## Rules that must always hold
1. Every dense cell that's used is counted once, in one object, whose box is the smallest that holds it. Branches that meet in a later slice are one object, and things that never touch are not. Each object is a printed find or one of the specks, and the summary says exactly that.
2. I get the same objects, finds, densities, order and summary whatever the slab size, the number of workers and the number of slabs held, with or without `--stop-after`. That holds for any scanner that answers every request, at once or in turn, and never takes `--timeout` over a slice, in whatever order it sends what its pause allows. Its time on slices that it never sends, and on unasked copies, counts toward the next slice.
3. An object is marked incomplete if it touches a missing slice or was cut off by draining or by `--stop-after`, and only then. When I'm told that the scanner scanned past its end, nothing in the last slice used is called complete.
4. A damaged slice is never used. It's requested again, and one that doesn't come can't hold up the scan for good, whatever else the scanner sends.
5. The worker holds only a few slabs. The scanner is paused before it sends more than fits.
6. I hear of an object soon after it ends, and never while it could still grow.
7. A scanner that has stopped scanning can't keep the worker waiting for good by repeating itself. But `--idle-timeout` never fails one that's paused, has ended, or has made progress within that time, however long its whole slice takes.
8. With `--min-fragment 1`, a missing slice, a drain or a stop never hides a find. If an object would have been a find in the whole core, every cell of it in the slices that were used is in a printed object.
9. With `--stop-after N`, the worker stops once it has N finds, however long the core is, and they're the very ones that I'd get first without the option.
10. If the scanner's failure costs a slice that's logged as missing, I hear of that failure.

## Other rules
- An object at either end of the core, or at its side, is complete.
- One run reads one core over one connection. The worker doesn't reconnect.
- No more slabs are labeled at once than there are processors, whatever `--workers` says.
- A reader that's slow to take the output pauses the scanner.
- A missing slice is logged when its slab is joined, just before that slab's objects are printed. So the log and the output can share a pipe.
- An object is sifted whole, once it has ended. Without `--stop-after`, the log and the exit code don't depend on sifting.
- The summary is printed for an empty core too, and after draining, but not if the scanner never greeted. With no specks, `largest_speck` is 0. A summary that can't be written is lost output.
- The scanner has `--timeout` to accept the connection, and `--idle-timeout` for its whole greeting.
- A header may give any size. A slice of the wrong size counts as damaged, and as a delivery, as soon as its header has come.
- A slice that comes after it was given up is ignored, even in the same read as the damaged sending that ended the wait.
- Whatever comes for a slice while a request for it is unanswered counts as an answer, since the protocol can't tell an answer from a copy or a late slice.
- A `PAUSED` with a lower count than before contradicts nothing. After a contradicted `END`, the scan is cut off after the slices that were known before the contradiction.
- When the scanner hangs up, all that has arrived is still read, even if a write to it fails first.
- Once the scanner has greeted, time when the worker is held up, as by Ctrl-Z or a log that isn't read, doesn't count against it. One hold-up uses at most a tenth of a timeout, or 10 ms if that's more.
- When the worker drains, the slices that it's waiting for count as missing. If an `END` stands, draining cuts nothing off.
- Draining waits for the output to be read, and a second Ctrl-C ends it at once. It waits only about five seconds for a log that isn't being read, and then drops the log's lines.
- `--stop-after` cuts the scan just after the slice that follows the Nth find's last, even if that slice is missing. Later slices aren't used, counted or logged as missing, even if they've come. With fewer than N finds, or if the Nth reaches the scan's last slice, there's no stop.
- If the Nth find ends in the core's last slice but one, what's in the last slice is cut off, and the summary says `cut_off`. Whether `END` has come by then depends on the slab size, so heeding it would break rule 2.
- The worker stops when it would have printed the Nth find, which may be after `--flush-after`. It still waits for the output to be read.
- A drain stops at the same slice, if it gets that far. After a signal, a run that has stopped still ends by that signal in place of exit 0.
- The stop is logged after the last find and before the summary. A failure of the scanner is logged last of all.
- After a stop or lost output, a failure of the scanner is logged just if it cost a slice that was logged as missing.
