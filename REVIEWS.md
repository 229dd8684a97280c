# Reviews

## 2027-01-08, of c044860

One minor bug. Slices are 3 by 1 unless a case says otherwise, with `/` between one and the next.

### Bugs

1. **With `--retries 0`, a late slice is used or lost by chance.** This is minor: each answer is right for the slices that it used.
   - Input: `--retries 0`. The scanner sends slices 0, 2 and 1, in that order and with no delay, each `200 0 0`, and then `END 3`.
   - Right answer: `slice 1 is missing`, two incomplete objects of volume 1, and exit 4. NOTES.md says "With `--retries 0`, a skipped slice that comes late isn't used".
   - What it did: logged nothing, exited with 0, and printed `{"volume":3,"x":[0,0],"y":[0,0],"z":[0,2],"incomplete":false}`. That was in 100 runs of 100 when the scanner sent it all in one write, and in 36 of 100 with a write for each message. The other 64 gave the right answer.

### For the owner to decide

Each of these follows README.md and NOTES.md, but could hurt a user. All were seen on the built program.

1. **One bad slice can cost all the scanner time that `--stop-after` would save.** A core of 400 slices, at 50 ms each, has a bone in slices 55 to 60. With `--stop-after 1`, the scanner scans 64 slices. If slice 50 is never sent, or is damaged once and answered in turn, it scans 146, and with `--workers 32` all 400. The worker waits for slice 50 until the scanner reaches its pause. Should the scanner be paused sooner when screening?
2. **Noise beside a missing slice ends a screening.** Take the noisy sample core, with slice 1 never sent, and `--stop-after 1 --min-volume 100`. The worker stops after 2 slices, with 83 finds of 85 cells in all, and exits with 4. It never reaches a bone, and rock with no bone gives the same log and summary. With `--min-fragment 10` it finds the bone. The ticket asks that every find counts. Should README.md warn of this?
3. **A stop hides the scanner's failure, even one that caused the stop.** `200 0 0 / damaged / 200 0 0`, and then the scanner hangs up. With `--min-volume 100`, the worker logs `the scanner closed the connection` and exits with 1. Add `--stop-after 1`, and it logs only the missing slice and `stopped after find 1`, and exits with 4. That find is one cell, and is a find only because of the failure. Should the failure be logged?
4. **A slice's number isn't covered by its checksum.** The core is `200 0 0 / 200 0 0 / 200 0 0 / 0 0 0`, and slice 1's header says 3 the first time. Slice 1 is requested and comes, and the real slice 3 is dropped as a copy, though its cells differ. The worker prints volume 4 and `"z":[0,3]` for an object of 3 cells, logs nothing and exits with 0. Should two good copies that differ be reported?
5. **A damaged copy uses up a retry.** With `--retries 1`, slice 1 comes damaged, then comes damaged again unasked, and 50 ms later the request is answered correctly. The answer is ignored, the bone is split in two, and the exit is 4. Should a good answer that comes within `--timeout` be used?
6. **The open question in NOTES.md.** `200 0 0 / 0 0 200` and `END 2`, with `--stop-after 1 --summary`, marks the second object incomplete and says `cut_off`, though the whole core was used.

Two limits that the owner has already accepted are as README.md says: a raised `--min-fragment` can hide a bone that a missing slice divides, and time spent on skipped slices can cost a damaged one.

### What was tried

- 6,000 random small cores against a separate flood fill, comparing the output, the log and the exit code. They mixed `--stop-after`, sifting, ties, thresholds of 0 and 255, damaged, short, long, skipped and repeated slices, cells that look like messages, SIGTERM, slabs of 1 to 1,000 and 1 to 256 workers. All agreed, but that 66 runs exited with 0 despite the signal, each with the full answer. They're taken to have finished first.
- 60 slow scanners that answer in turn, each screened with three slab settings. The results were the same for all three.
- README.md's three examples, the limits of `--stop-after` and of the times, and odd lines and huge numbers from the scanner.
- A stop with a quiet scanner, a slow reader, a signal, Ctrl-Z, a full or closed output or log, and both in one pipe. A hangup under `nohup`.
- A slice of 65,535 by 65,535 (13 s, 8.2 GB), an object of 5 billion cells, one that winds through slices of 4,096 by 4,096, and 400 noisy slices of 1,024 by 1,024 (6 s). In an endless noisy core, 1 to 256 workers stopped within 3 s, with the same output.
