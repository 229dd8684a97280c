# Reviews

## 2027-01-08, of c044860

One minor bug. Slices are 3 by 1 unless a case says otherwise, with `/` between one and the next.

### Bugs

1. **With `--retries 0`, a late slice is used or lost by chance.** This is minor: each answer is right for the slices that it used.
   - Input: `--retries 0`. The scanner sends slices 0, 2 and 1, in that order and with no delay, each `200 0 0`, and then `END 3`.
   - Right answer: `slice 1 is missing`, two incomplete objects of volume 1, and exit 4. NOTES.md says "With `--retries 0`, a skipped slice that comes late isn't used".
   - What it did: logged nothing, exited with 0, and printed `{"volume":3,"x":[0,0],"y":[0,0],"z":[0,2],"incomplete":false}`. That was in 100 runs of 100 when the scanner sent it all in one write, and in 36 of 100 with a write for each message. The other 64 gave the right answer.

### For the owner to decide

Each of these follows README.md and NOTES.md, but could hurt a user. All were seen on the built program.

1. **One bad slice can cost all the scanner time that `--stop-after` would save.** A core of 400 slices, at 50 ms each, has a bone in slices 55 to 60. With `--stop-after 1`, the scanner scans 64 slices. If slice 50 is never sent, or is damaged once and answered in turn, it scans 146, and with `--workers 32` all 400. The worker waits for slice 50 until the scanner reaches its pause. Should the scanner be paused sooner when screening?
2. **Noise beside a missing slice ends a screening.** Take the noisy sample core, with slice 1 never sent, and `--stop-after 1 --min-volume 100`. The worker stops after 2 slices, with 83 finds of 85 cells in all, and exits with 4. It never reaches a bone, and rock with no bone gives the same log and summary. With `--min-fragment 10` it finds the bone. The ticket asks that every find counts. Should README.md warn of this?
3. **A stop hides the scanner's failure, even one that caused the stop.** `200 0 0 / damaged / 200 0 0`, and then the scanner hangs up. With `--min-volume 100`, the worker logs `the scanner closed the connection` and exits with 1. Add `--stop-after 1`, and it logs only the missing slice and `stopped after find 1`, and exits with 4. That find is one cell, and is a find only because of the failure. Should the failure be logged?
4. **A slice's number isn't covered by its checksum.** The core is `200 0 0 / 200 0 0 / 200 0 0 / 0 0 0`, and slice 1's header says 3 the first time. Slice 1 is requested and comes, and the real slice 3 is dropped as a copy, though its cells differ. The worker prints volume 4 and `"z":[0,3]` for an object of 3 cells, logs nothing and exits with 0. Should two good copies that differ be reported?
5. **A damaged copy uses up a retry.** With `--retries 1`, slice 1 comes damaged, then comes damaged again unasked, and 50 ms later the request is answered correctly. The answer is ignored, the bone is split in two, and the exit is 4. Should a good answer that comes within `--timeout` be used?
6. **The open question in NOTES.md.** `200 0 0 / 0 0 200` and `END 2`, with `--stop-after 1 --summary`, marks the second object incomplete and says `cut_off`, though the whole core was used.

Two limits that the owner has already accepted are as README.md says: a raised `--min-fragment` can hide a bone that a missing slice divides, and time spent on skipped slices can cost a damaged one.

### What was tried

- 6,000 random small cores against a separate flood fill, comparing the output, the log and the exit code. They mixed `--stop-after`, sifting, ties, thresholds of 0 and 255, damaged, short, long, skipped and repeated slices, cells that look like messages, SIGTERM, slabs of 1 to 1,000 and 1 to 256 workers. All agreed, but that 66 runs exited with 0 despite the signal, each with the full answer. They're taken to have finished first.
- 60 slow scanners that answer in turn, each screened with three slab settings. The results were the same for all three.
- README.md's three examples, the limits of `--stop-after` and of the times, and odd lines and huge numbers from the scanner.
- A stop with a quiet scanner, a slow reader, a signal, Ctrl-Z, a full or closed output or log, and both in one pipe. A hangup under `nohup`.
- A slice of 65,535 by 65,535 (13 s, 8.2 GB), an object of 5 billion cells, one that winds through slices of 4,096 by 4,096, and 400 noisy slices of 1,024 by 1,024 (6 s). In an endless noisy core, 1 to 256 workers stopped within 3 s, with the same output.

## 2027-01-08, a second review, of db2e04d

The code is the same as above, and this looks where that review didn't. One more minor bug. Slices are 3 by 1, each `200 0 0`, unless a case says otherwise.

### Bugs

1. **A late, damaged slice can split a bone, depending on the number of workers.** This is minor: it takes a scanner that sends slices out of order, and the loss is reported.
   - Input: the default options, and a core of 50 slices at 20 ms a sending. The scanner sends slice 48 before 47 if its pause allows both. Slice 47 is damaged on its first two sendings, and good on the third. Every request is answered in turn.
   - Right answer: `{"volume":50,"x":[0,0],"y":[0,0],"z":[0,49],"incomplete":false}` and exit 0. That's what `--workers 1` and `--slab-size 8` each give, and rule 8 in NOTES.md promises the same objects for any slabs and workers.
   - What it did, in 20 runs of 20: logged `slice 47 is missing`, printed incomplete objects of volumes 47 and 2, and exited with 4. It didn't wait for the good answer to its second request. With `--retries 1`, one damaged sending is enough.
   - NOTES.md also says that whatever comes for a requested slice counts as an answer. Here that line and rule 8 can't both hold. This is like case 5 above, but the scanner sends no copy that wasn't asked for.

### For the owner to decide

Each of these follows README.md and NOTES.md, but could hurt a user. All were seen on the built program.

1. **An `END` that comes too soon gives a short bone that's called complete.** The scanner sends slices 0 and 1, `END 2`, slice 2 and `END 3`. If it's all in one write, the worker logs `the scanner scanned past the end that it gave` and exits with 1, but still prints volume 2 with `"incomplete":false`, and `"cut_off":false`. If slice 2 comes 50 ms later, the output is the same, with no log and exit 0. Should an `END` still count once the worker has seen it contradicted?
2. **A scanner with no good slices is never stopped.** It greets with `CORE 4 1`, and its 400 slices have 3 cells each. Even with `--stop-after 1`, it's made to send 1,200 slices. The log says that each is missing, and never that the size was wrong. A scanner that sends no slices, and answers each `PAUSE-AT n` with `PAUSED n`, was still going after ten times `--idle-timeout`. Should a long run of missing slices be a failure?
3. **One byte lost from a slice's cells, or added to them, ends the whole scan.** With slice 1 of 3 a byte shorter or longer than its header says, the worker logs `the scanner sent a line that isn't a message`, drains and exits with 1. Can a real scanner damage a slice that way? If so, it should be requested again.
4. **A scanner that merges repeated requests loses a retry.** It has 40 slices at 20 ms each, answers in turn, and sends one answer when it finds two requests waiting for the same slice. Slice 3 is damaged on its first two sendings. With `--timeout 300ms` the bone is split and the exit is 4. Add `--slab-size 1`, and it's whole. Should README.md warn that each `RESEND` needs its own answer?
5. **A signal can split a bone at a slice that was damaged long before.** The scanner takes 50 ms a slice and answers in turn. Slice 3 is damaged once, and SIGTERM comes after 3 s. The defaults give volumes 3 and 55, and exit 4. `--slab-size 1` gives one object of 58, and ends by the signal. Should draining wait a little for answers?
6. **Many short hold-ups add up to a timeout.** There are three slices of 8,192 by 8,192, and slice 1 is damaged once and answered promptly. With `--timeout 1s`, and the worker stopped for 100 ms after each 1 ms of running, slice 1 was lost in 3 runs of 3. With 3 ms of running it was never lost, so this takes a badly starved worker.

### What was tried

- 3,000 random small cores, each compared with a run on a plain scanner. Messages came in pieces as small as a byte, with LF or CRLF, and requests were read in pieces and answered in any order. They had empty and overlong slices, cores that end just at the pause, `--max-slabs 1` and `--flush-after 1h`. All agreed.
- Memory over runs of 1 to 10 million slices, with slabs of 1, 256 workers, `--stop-after`, or every slice damaged. It stayed under 5 MB. Skipped slices with `--retries 0` cost about 40 bytes each, which is near what README.md says.
- A connection that's closed or reset with slices still unread, in 160 runs, none of which lost a slice. A scanner that greets again, starts its numbers again or resumes partway through a core. 200,000 missing slices, with a log line for each.
- Output to a terminal, a socket and a non-blocking pipe, each read late, with and without the log. A limit on the output file's size, a reader that dies just before a signal, signals from `timeout`, and a drain or a second Ctrl-C with the log blocked.
- Combs, staircases, slices of 1 by 65,535, and a noisy first slice with slabs of up to 2,000 (8 s, against 1 s with the defaults). Damaged slices amid heavy noise with short timeouts, on one processor and at 4,096 by 4,096, where none was lost.
- Host names and IPv6 addresses, odd and repeated options, Ctrl-Z during the greeting, and `--stop-after` amid a flood of copies or with the largest slabs.
