# Fossil slice pipeline

This program, the *worker*, looks for fossils in a rock core while the core is being scanned. The scanner sends it *slices*, which are cross sections given as grids of densities. Dense cells that share a face make up an *object*, and the worker prints each object as a line of JSON soon after it ends.

The worker gathers the slices into *slabs*, labels the objects in several slabs at once, and joins the slabs in order. It holds only a few slabs at a time, so a core can be of any length.

## Running it

This builds the worker, and has it read a sample core from a stand-in scanner:

    stet build
    python3 test/scanner.py 7000 &
    sleep 1
    tmp/main --scanner 127.0.0.1:7000 --timeout 200ms

It prints:

    {"volume":925,"x":[14,26],"y":[38,50],"z":[6,18],"incomplete":false}
    {"volume":420,"x":[13,51],"y":[15,17],"z":[2,30],"incomplete":false}
    {"volume":290,"x":[45,51],"y":[37,43],"z":[40,49],"incomplete":true}
    {"volume":290,"x":[45,51],"y":[37,43],"z":[51,60],"incomplete":true}

The volume is a count of cells. The box gives the lowest and highest column (x), row (y) and slice (z), counted from 0. Objects come in the order of their last slice. Ties go by the first slice, the lowest row, the lowest column, the highest row, the highest column, the volume, being complete, the highest density and the average density, in that order.

The stand-in damages slice 12 once, so the worker requests it again. It never sends slice 50, so the worker gives that one up, and logs `fossils: slice 50 is missing`. The gap divides a bone, and both halves are marked *incomplete*.

SIGTERM, SIGHUP or Ctrl-C makes the worker *drain*: it stops reading, finishes the slices that it has, and reports the objects that were cut off as incomplete. It also drains if the scanner fails.

The worker exits with 2 for a wrong option. Otherwise it exits with 3 if output was lost, or else 1 if it logged a failure of the scanner, or else 4 if slices are missing. If all went well, it exits with 0, or ends by the signal that drained it.

| Option | Default | Meaning |
|-|-|-|
| `--threshold N` | 128 | The lowest density that counts as dense |
| `--slab-size N` | 16 | How many slices make a slab |
| `--workers N` | 4 | How many slabs to label at once |
| `--max-slabs N` | workers + 2 | How many slabs to hold before the scanner is paused |
| `--flush-after TIME` | 1s | How long a slice waits for its slab to fill |
| `--timeout TIME` | 5s | How long the scanner may take over one slice |
| `--retries N` | 2 | How many times a slice is requested again |
| `--idle-timeout TIME` | 10m | How long the scanner may go without progress |

## Sifting out noise

Noisy rock is full of tiny objects, so you can choose which objects are printed. Those are the *finds*, and the rest are *specks*. An object is a find if it reaches both `--min-volume` and `--min-peak`. An incomplete object may be the tip of something larger, so it's also a find if it reaches `--min-fragment`. By default, every object is a find.

| Option | Default | Meaning |
|-|-|-|
| `--min-volume N` | 1 | The least volume of a find |
| `--min-peak N` | 0 | The least *peak* of a find, which is the density of its densest cell |
| `--min-fragment N` | 1 | The volume at which an incomplete object is always a find |
| `--stop-after N` | off | Stop once N finds have ended |
| `--densities` | off | Add each find's `peak` and `mean` density. The mean is rounded, with halves going up |
| `--summary` | off | End with a line that accounts for the finds and the specks |

Stopping early is called *screening* a core. The noisy sample has 4,754 objects, and here it's screened for one bone:

    python3 test/scanner.py 7000 noisy &
    sleep 1
    tmp/main --scanner 127.0.0.1:7000 \
      --min-volume 100 --min-fragment 10 --stop-after 1 --summary

It logs `fossils: stopped after find 1`, and prints:

    {"volume":933,"x":[14,26],"y":[38,50],"z":[6,18],"incomplete":false}
    {"volume":329,"x":[13,51],"y":[14,17],"z":[2,19],"incomplete":true}
    {"slices":20,"missing":0,"cut_off":true,"finds":2,"find_cells":1262,"specks":1470,"speck_cells":1558,"largest_speck":5}

The last slice that's used is the one after the Nth find's last. Objects that reach it are incomplete, and are sifted like any others, so there can be more than N finds. Stopping isn't a failure.

In the summary, `slices` counts those that were used or logged as missing. `cut_off` says that the scan was stopped, or that the worker drained without knowing where the core ends. The other fields count the finds and the specks, add up their volumes, and give the volume of the largest speck.

## The scanner's protocol

The worker connects by TCP, and closes the connection when it exits. Each message is a line of text of at most 80 bytes, including its newline, with numbers in decimal.

| From | Message | Meaning |
|-|-|-|
| scanner | `CORE width height` | The first message. Each side is from 1 to 65,535 |
| worker | `PAUSE-AT z` | Scan the slices before z, in any order, and pause until a later `PAUSE-AT`. The scanner starts paused |
| scanner | `SLICE z size crc` | The header of slice z. `size` bytes follow, one density for each cell, row after row. `crc` is their CRC-32, as in zlib |
| scanner | `PAUSED count` | It has scanned `count` slices and reached its pause |
| worker | `RESEND z` | A request for slice z. The scanner answers with a `SLICE`, even when it's paused or has ended |
| scanner | `END count` | The core has `count` slices. The scanner stays connected until the worker closes |

**Requests.** A slice is *damaged* if its size or its checksum is wrong. It's *skipped* if a later slice, a `PAUSED` or an `END` shows that it has been passed over. Either way, the worker requests it at once. It requests it again when all of its requests have been answered damaged, or the last has waited for `--timeout`, up to `--retries` requests in all. The scanner may answer at once or in turn, such as when it reaches its pause.

**Giving up.** Each slice may come once, even after it was skipped, and once more for each request. Each of those sendings is a *delivery*, good or damaged, even if the slice is no longer needed. Any more are copies that nobody asked for. A slice with no requests left is given up as soon as all of those sendings have come damaged. Otherwise it's given up once `--timeout` has passed since both its last request and the last byte of the latest delivery of any slice. With `--retries 0`, the skip stands in for the request.

**Progress.** The scanner makes *progress* at the end of a delivery's header, and with each later byte of it. If the slice is too long, its bytes beyond the right size don't count, except for the last. A `PAUSED` that raises the number of slices scanned is progress too, and nothing else is.

**Failures.** The scanner has failed if it does any of these things:

- It sends a line that isn't a message, goes beyond its pause, or closes the connection early.
- It contradicts its `END`, with the header of a slice beyond it, a higher `PAUSED` or a different `END`. That `END` then no longer counts, and the scan is cut off. Any other failure leaves an `END` standing. An `END` below the slices that were already scanned is a failure too.
- It makes no progress for `--idle-timeout`, unless it's paused or has ended. That time starts again whenever the pause moves.
- It neither reads nor sends for `--timeout`, while the connection is too full for the worker to write.

## Limits

Slices can be lost or wrong:

- `--timeout` has to be longer than the scanner takes over one slice. Time that it spends on slices that it never sends, or on copies that nobody asked for, counts toward the next slice.
- Each `RESEND` needs its own answer, and a damaged copy that nobody asked for can use up a retry.
- A byte that's lost from a slice, or added to it, after its header was written, can end the scan.
- The checksum doesn't cover the slice's number, which is taken on trust.
- No run of missing slices is a failure, and the log doesn't say why a slice is missing.
- The worker doesn't wait to see what follows an `END`, so a false one can give a short bone that's called complete.
- Draining doesn't wait for answers, so it can split a bone at a slice that was damaged earlier.
- Many short hold-ups of the worker can add up to a timeout.

Sifting and screening have risks:

- Raising `--min-fragment` can hide part of a real find, since the tip of a bone that was cut off can't be told from noise.
- At the default `--min-fragment`, noise beside a missing slice counts as finds, and can end a screening before any bone. In noisy rock, raise it above the size of the noise.
- One bad slice can cost a screening scanner time, up to the pause. Smaller slabs cost less.

Some things cost time or memory:

- Nothing beyond a slice is printed while it's awaited. For a skipped slice that never comes good, that usually lasts until the scanner has paused or ended, and then for `--timeout` more.
- Huge slabs are slow, since each read looks through all the slices that are waiting for a slab.
- The worker keeps about 40 bytes for each slice that was skipped or requested, until all of its sendings have come. Otherwise its memory depends on the slabs that are held and the objects in them, and not on the core's length.

These figures are for the defaults, four processors and slices of 1024 by 1024. `--stop-after` added up to 80 MB to the noise.

| Core | Slices a second | Peak memory |
|-|-|-|
| Solid objects in clean rock | 3,000 | 65 MB |
| Noise, with 1% of the cells dense | 750 | 270 MB |
| Noise, with 30% dense | 80 | 950 MB |
| A checkerboard, which has the most objects possible | 20 | 5.5 GB |

## What's proved

`stet prove` proves the worker's steps, such as labeling a slab or deciding to request a slice, for every input. The first three groups below are proved of a plain loop in src/promises.stet, which calls those steps one after another.

- **The objects are right.** Every dense cell is in just one object. Connected cells are in the same one, and things that never touch are not. Each object's volume, box, peak and mean are right, and it's incomplete just if it touches a missing slice or was cut off. It's ready to print once the slab with the slice after its last is joined, or the scan ends, and never while it could still grow. Slabs of any sizes give the same objects, in the order above.
- **Sifting accounts for every dense cell.** The finds are just the objects that the rule picks, and the summary's figures for finds and specks are right. With `--min-fragment 1`, a missing slice or a scan that's cut off hides nothing that would have been part of a find, in the slices that were used.
- **Stopping changes none of the first N finds.** The scan is cut just where "Sifting out noise" says, whatever the slabs, and the promises above hold for what's left.
- **The slabs have the slices that the scanner sent.** A slice is good just if its size and checksum are right, and its first good copy is kept, unless it has been given up. No slice is left out or used twice, and one becomes missing only if it's given up or the worker drains. A slice that's next in line isn't held back beyond `--flush-after`.
- **Only a few slabs are held.** By the worker's own count, it never holds more than `--max-slabs` slabs' worth of slices. A slab's room is freed only after its output is written, and never after a stop. A message is refused just if it goes beyond that room or contradicts the core's end.
- **Requests, giving up and progress follow the protocol above,** apart from the one step that's named below. The time that's worked out for the worker to wake is never too late for a request, for giving up or for `--flush-after`.

Each join also checks at run time that its slab starts where the last one ended, and panics if it doesn't.

## What's only tested

`stet test --thorough --scripts` tests the rest:

- That the running worker takes its steps in the right order and at the right times, and doesn't panic or hang. The tests in src/scenes run the whole program in a simulation, which can reorder tasks, hold up the worker and break the network. They compare it with a plain flood fill, using scanners that are slow, faulty or out of order.
- The options, all printing and logging, the exit code, draining, and the summary's `slices`, `missing` and `cut_off`.
- Reading and writing the protocol's lines, noticing a hang-up or a full connection, stopping at `--idle-timeout`, and deciding whether a failure is logged.
- That a slice is requested again as soon as all of its requests have been answered damaged, and no sooner unless the last has timed out.
- The built program's real memory, threads, pipes and signals, which test/live.py tries.
