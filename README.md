# Fossil slice pipeline

A worker that finds dense objects in a scanner's stream of slices. It gathers the slices into slabs, labels several slabs at once on separate cores, joins them in order, and prints each object as a line of JSON when it ends. It can sift the finds from the noise, account for what it left out, and stop once it has enough finds.

## Running it

`stet build` makes tmp/main. Here it reads a sample core from a stand-in scanner, which damages slice 12 once and never sends slice 50:

    python3 test/scanner.py 7000 &
    sleep 1
    tmp/main --scanner 127.0.0.1:7000 --timeout 200ms

It logs `fossils: slice 50 is missing`, and prints:

    {"volume":925,"x":[14,26],"y":[38,50],"z":[6,18],"incomplete":false}
    {"volume":420,"x":[13,51],"y":[15,17],"z":[2,30],"incomplete":false}
    {"volume":290,"x":[45,51],"y":[37,43],"z":[40,49],"incomplete":true}
    {"volume":290,"x":[45,51],"y":[37,43],"z":[51,60],"incomplete":true}

The volume is a count of cells. The box gives the lowest and highest column (x), row (y) and slice (z), counted from 0. An object is incomplete if it touches a missing slice, or was cut off by draining or by `--stop-after`.

| Option | Default | Meaning |
|-|-|-|
| `--threshold N` | 128 | The lowest density that counts as dense |
| `--slab-size N` | 16 | How many slices make a slab |
| `--workers N` | 4 | How many slabs to label at once |
| `--max-slabs N` | workers + 2 | How many slabs' worth of slices to hold before the scanner is paused |
| `--flush-after TIME` | 1s | How long a slice waits for its slab to fill, before a short slab goes |
| `--timeout TIME` | 5s | How long the scanner may take over one slice |
| `--retries N` | 2 | How many times a slice is requested again before it's missing |
| `--idle-timeout TIME` | 10m | How long the scanner may go without progress, unless it's paused or has ended |
| `--min-volume N` | 1 | The least volume of a find |
| `--min-peak N` | 0 | The least peak density of a find, up to 255 |
| `--min-fragment N` | 1 | The volume at which an incomplete object is always a find |
| `--stop-after N` | off | Cut the scan short once N finds have ended |
| `--densities` | off | End each object's line with its `peak` and `mean` |
| `--summary` | off | End the output with a line that accounts for the finds and the specks |

SIGTERM, SIGHUP or Ctrl-C *drains* the worker: it stops reading, finishes the slices that it has, and reports the objects that are still open as incomplete. It does the same if the scanner fails.

It exits with 1 if the scanner failed, 2 for a wrong option, 3 if output was lost, and 4 if slices are missing. Otherwise it exits with 0, or ends by the signal that drained it.

Memory depends on the slabs held and on how many objects are in them, and not on the core's length, apart from a record of what the scanner may still send. That's about 40 bytes for each slice with a request that's never answered, and 30 for each that was skipped, until it has come once more than it was requested. A slice that's never sent at all costs both. With the defaults, four cores and slices of 1024 by 1024:

| Core | Slices a second | Peak memory |
|-|-|-|
| Solid objects in clean rock | 3,000 | 65 MB |
| Noise, with 1% of the cells dense | 750 | 270 MB |
| Noise, with 30% dense | 80 | 950 MB |
| A checkerboard, which has the most objects possible | 20 | 5.5 GB |

Each read looks through all the slices that are waiting for a slab, so huge slabs are slow. With `--slab-size 1000000`, 800,000 small slices behind a damaged one took 30 s, against 9 s with the defaults.

## Sifting

An object's *peak* is the highest density among its cells. It's a *find* if its volume is at least `--min-volume` and its peak is at least `--min-peak`. An incomplete object may be the tip of something larger, so it's also a find if its volume is at least `--min-fragment`, whatever its peak. Any other object is a *speck*, and isn't printed. Without `--stop-after`, the log and the exit code don't depend on sifting.

In noisy rock, the sample core gives 4,754 lines. Here it's sifted:

    python3 test/scanner.py 7000 noisy &
    sleep 1
    tmp/main --scanner 127.0.0.1:7000 --timeout 200ms \
      --min-volume 100 --min-fragment 10 --densities --summary

It prints:

    {"volume":933,"x":[14,26],"y":[38,50],"z":[6,18],"incomplete":false,"peak":200,"mean":199}
    {"volume":433,"x":[13,51],"y":[14,17],"z":[2,30],"incomplete":false,"peak":200,"mean":198}
    {"volume":293,"x":[44,51],"y":[37,43],"z":[39,49],"incomplete":true,"peak":200,"mean":199}
    {"volume":296,"x":[45,52],"y":[36,43],"z":[51,60],"incomplete":true,"peak":200,"mean":199}
    {"slices":64,"missing":1,"cut_off":false,"finds":4,"find_cells":1955,"specks":4750,"speck_cells":5022,"largest_speck":5}

**Raising `--min-fragment` can hide part of a real find.** The tip of a bone that a missing slice or a drain has cut off can't be told from noise. At the default of 1 nothing is hidden that way, but the noise beside the gap is printed, which is 159 more lines here.

`mean` is the average density of the object's cells, rounded to the nearest whole number, with halves going up. The summary has:

| Field | Meaning |
|-|-|
| `slices` | How many slices were used or logged as missing |
| `missing` | How many of those were missing |
| `cut_off` | Whether `--stop-after` stopped the scan, or the worker drained with no `END` that counts |
| `finds`, `find_cells` | How many finds there were, and their total volume |
| `specks`, `speck_cells` | The same for specks |
| `largest_speck` | The greatest volume of a speck, or 0 if there's none |

It's printed for an empty core too, and after draining, but not if the scanner never greeted. A summary that can't be written is lost output.

## Screening

With `--stop-after N`, the worker stops once the Nth find has ended. Every find counts, complete or not, and specks don't. Here the noisy core is screened for one bone, which takes 20 of its 64 slices:

    python3 test/scanner.py 7000 noisy &
    sleep 1
    tmp/main --scanner 127.0.0.1:7000 \
      --min-volume 100 --min-fragment 10 --stop-after 1 --summary

It logs `fossils: stopped after find 1`, and prints:

    {"volume":933,"x":[14,26],"y":[38,50],"z":[6,18],"incomplete":false}
    {"volume":329,"x":[13,51],"y":[14,17],"z":[2,19],"incomplete":true}
    {"slices":20,"missing":0,"cut_off":true,"finds":2,"find_cells":1262,"specks":1470,"speck_cells":1558,"largest_speck":5}

The first N finds are the ones that you'd get without the option. The last slice that's used is the one after the Nth find's last, even if the scanner has got further. Objects that reach that slice are incomplete, and are sifted like any others. They, and any that end with the Nth, can make more than N finds.

**Noise beside a missing slice can end a screening.** By default every incomplete object is a find, however small, and it counts toward the stop. If slice 1 of the noisy core is never sent, `--stop-after 1 --min-volume 100` stops after two slices, with 83 finds and no bone. Rock with no bone gives the same summary. So when you screen noisy rock, raise `--min-fragment` above the size of the noise, at the risk that's given under "Sifting". With `--min-fragment 10`, the bone is found.

Stopping is no failure. The exit is 0, or 4 if slices before the stop are missing, or 3 if output was lost. But if one of those slices was still awaited when the scanner failed, that failure may be what caused the stop. So it's logged too, last, and the exit is 1, unless output was lost. A run that has stopped reports no other failure of the scanner. If there are fewer than N finds, or the Nth reaches the scan's last slice, the run is just as it is without the option.

With the option, a slab's slices are kept until it's joined. That added up to 80 MB to the noise in the table above.

## The scanner's protocol

The worker connects by TCP, and closes the connection when it exits. Each message is a line of text, with numbers in decimal.

| From | Message | Meaning |
|-|-|-|
| scanner | `CORE width height` | The first message. Each side is from 1 to 65,535 |
| worker | `PAUSE-AT z` | Scan the slices before z, and pause there until a later `PAUSE-AT`. The scanner starts paused |
| scanner | `SLICE z size crc` | Followed by `size` bytes, one density for each cell, row after row. `crc` is their CRC-32, as in zlib |
| scanner | `PAUSED count` | It has scanned `count` slices and reached its pause |
| worker | `RESEND z` | Slice z had the wrong size or checksum, or was skipped. The scanner answers with a `SLICE`, even when it's paused or has ended |
| scanner | `END count` | The core has `count` slices. The scanner stays connected until the worker closes |

An `END` doesn't count once the worker has seen it contradicted, by a slice beyond it, a higher `PAUSED` or a different `END`. The scanner has then failed, and the scan is cut off after the slices that were known before that. Any other failure leaves an `END` standing. **The worker doesn't wait to see what follows an `END`.** If it has all the slices and no contradiction has come yet, a false `END` gives a short bone that's called complete.

A scanner may answer requests at once, or in turn, such as when it reaches its pause. Either way, **`--timeout` has to be longer than the scanner takes over one slice.** Any time that it spends on a slice without sending it, or on a copy that nobody asked for, counts toward the next slice. So a scanner that takes 100 ms a slice, damages one and skips the next ten loses that one with `--timeout 300ms --slab-size 16`, and not with `--slab-size 1 --max-slabs 2`.

An unanswered request is repeated after `--timeout`, up to `--retries` requests in all. The slice is given up once `--timeout` has passed both since its last request and since the scanner's last *delivery*, which is a slice's first sending or an answer to any request, good or damaged, and counts from its last byte. It's given up at once if all of its requests have been answered damaged, unless it was skipped and may still come.

A scanner may send what its pause allows in any order. A slice is *skipped* when a later slice, a `PAUSED` or an `END` shows that it has been passed over. It may still come once, besides an answer to each request. All of those sendings are deliveries and progress, even if the slice is no longer needed, and any more are copies that nobody asked for. So it's given up at once only if all of them have come damaged. With `--retries 0` it's never requested, but it's awaited until it comes, good or damaged, or until `--timeout` has passed since both the skip and the last delivery.

**A skipped slice can cost a wait.** Until it comes good, or all of those sendings have come damaged, the worker waits for it, even if every request has been answered. The wait lasts until the scanner has delivered nothing for `--timeout`, which usually means until it has reached its pause or ended, and then `--timeout` more. Nothing beyond the slice is printed in that time. A skipped slice also costs a little memory, as "Running it" says.

Unless it's paused or has ended, a scanner that makes no *progress* for `--idle-timeout` has failed. The worker drains, logs `fossils: the scanner stopped scanning`, and exits with 1. Progress is a slice's first sending or an answer to a request, good or damaged: the end of its header line counts, and so does each later byte of it. But if the slice is too long, its bytes beyond the right size don't count, except for its last. A `PAUSED` that raises the number of slices scanned is progress too. A copy that nobody asked for, any other `PAUSED` and part of a line are not. The idle clock also starts again whenever the pause moves.

## What's proved

The proofs are about the worker's steps, such as labeling a slab or deciding to request a slice. That the running worker takes those steps in the right order and at the right times, and doesn't panic or hang, is only tested. So are all printing, the log, the exit code, and the summary's `slices`, `missing` and `cut_off`.

The first three groups below go from slabs to finds. They're proved of a plain loop in src/promises.stet, which calls the worker's own steps one after another. The worker has its own loop, which is only tested.

**The objects are right, however the slices are divided into slabs.** This holds for any densities, width, threshold and missing slices. src/scans.stet says what "right" means.

- Every dense cell is in just one object, and no other cell is in any.
- An object's volume is the number of its cells, and its box is the smallest that holds them. Its peak is the highest of their densities, and its mean is their average, rounded as above.
- Cells that are connected, through any slices, are in one object. Things that never touch are not.
- An object is incomplete if it touches a missing slice, or reaches the last slice of a scan that was cut off, and only then.
- Slabs of any sizes give the same objects, in the same order, which is the one in NOTES.md.
- An object is ready to print once the slab with the slice after its last one is joined, or else when the scan ends. No later slice could have added to it.

**Sifting accounts for every dense cell.** This holds for any `--min-volume`, `--min-peak` and `--min-fragment`.

- The finds are just the objects that the rule under "Sifting" picks, in the same order.
- The *totals* are right: the counts of finds and specks, their volumes and the largest speck. The two volumes add up to the number of dense cells in the slices that were used.
- Slabs of any sizes give the same finds, densities and totals.
- With `--min-fragment 1`, a missing slice or a scan that's cut off hides no find. If an object would have been a find in the whole core, each of its cells in a slice that was used is in a find.

**Stopping changes none of the first N finds.** This holds for any `--stop-after N`.

- The scan is cut just after the slice that follows the Nth find's last. If there's no such find or slice, it isn't cut, and the finds and the totals are the same as without the option.
- The first N finds are the same as without the option.
- After a stop, the promises above hold for a scan that was cut off there, and slabs of any sizes give the same results.

**The slabs have the slices that the scanner sent.**

- A slice is good if its size and checksum are right, and otherwise it's damaged. A good slice's cells are the bytes that were sent. Reading its header line, and skipping a slice of the wrong size, are only tested. The checksum doesn't cover the slice's number, which is taken on trust.
- The first good copy of a slice is kept, unless that slice has been given up. Nothing else is kept.
- Each slab starts where the last one ended, and has each slice at its own number. So none is left out or used twice.
- A slice becomes missing only if it's given up, or the worker drains while waiting for it.
- Slices that are next in line are held back only while their slab could still fill, and its first slice hasn't waited for `--flush-after`.

**Only a few slabs are held.**

- By the worker's own count, it never holds more than `--max-slabs` slabs' worth of slices. The memory that it really uses is only tested.
- Once a message has been read, it's refused if it goes beyond that room or contradicts the core's end, and only then. Only `END` ends the core, and it stands just until it's contradicted.
- A slab's room is freed only after its output is written, and never after a stop. The scanner may still scan as far as the room that was freed earlier.

**Requests and timeouts follow the protocol above.** Telling that a slice's last request has been answered, which brings the next one forward, is only tested.

- Each slice may come once, besides once for each request, whether or not it was skipped or is still needed. The worker's count of those sendings is right.
- A damaged or skipped slice is requested at once, and again when its last request is answered damaged or times out, up to `--retries` times.
- After that it's given up when the last of those sendings comes damaged, or `--timeout` has passed since both the last request and the last delivery, and only then. With `--retries 0`, the skip stands in for the request.
- The time that's worked out for the worker to wake is never too late for a request, for giving up or for `--flush-after`.
- Those sendings count as deliveries, and so does any slice that the worker is waiting for. Any other copy, `PAUSED` and `END` don't.
- Those same slices count as progress, whole or in part, and so does a `PAUSED` that raises the number scanned. Nothing else does, and nor does a part that's all beyond the slice's right size, unless it ends the slice. Noticing that part of a slice has come, and whether it's beyond the right size, is only tested. So is stopping at `--idle-timeout`.

## What's checked at run time

Each join checks that its slab starts where the last one ended, and panics if it doesn't. So workers that finish out of order can't put a slab in the wrong place. Indexes and sums that the compiler can't prove safe are checked too.

## What's only tested

- That the whole command prints a plain flood fill's objects, for any number of workers. It's run with a faulty scanner, and with slow ones that answer at once or in turn, and send in any order.
- That the sifted output and the summary are a plain model's, for any number of workers and after a signal, and that the log and the exit code don't change.
- That the worker exits once it has enough finds, even if the scanner is endless, quiet or not reading, and that its output, log and exit code are then a plain model's, whatever came beyond the stop.
- That a failure of the scanner is logged if it cost a slice that's logged as missing, even after a stop or with lost output.
- That the scan is cut off just if the worker has read something that contradicts its `END`.
- When each slice is requested and given up over a whole conversation, against a plain model, on random messages. With `--retries 0`, that it doesn't matter how they fall into reads.
- That the worker stops just when there's been no progress for `--idle-timeout`, on random messages that come in pieces, and that it waits for a scanner that's paused or has ended.
- The tasks, the options, the timers, the messages to the scanner, the printing and draining, which includes whether a scan counts as cut off. These run in a simulation, which can reorder tasks, stop the worker for a while and break the network.
- The built program's memory, also with 20 million specks, its sifting, stopping, pausing and signals, a log that's read late or shares the output's pipe, that slabs are labeled on two threads at once, a flood from a jammed scanner, and a backlog of 250,000 requests. test/live.py has these.
