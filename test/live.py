#!/usr/bin/env python3
"""Runs the built worker with real sockets, threads, pipes and signals."""
import contextlib
import fcntl
import glob
import json
import os
import random
import re
import signal
import statistics
import subprocess
import time

from scanner import Scanner, noisy_sample

DENSE, ROCK = b"\xc8", b"\x14"


def finish(worker, exit_code):
    output, errors = worker.communicate(timeout=120)
    assert worker.returncode == exit_code, (worker.returncode, errors)
    return output


def objects_in(output):
    return [json.loads(line) for line in output.splitlines()]


def settings_do_not_change_the_output():
    """A third of the cells are dense, which makes one sprawling object and many small ones."""
    rng = random.Random(1)
    slices = [rng.randbytes(200 * 150).translate(DENSE * 85 + ROCK * 171) for _ in range(60)]
    outputs = set()
    for slab_size, workers in [(1, 1), (1, 8), (7, 3), (16, 4), (1_000_000, 256)]:
        scanner = Scanner(200, 150, 60, lambda z: slices[z], damaged={0, 15, 16, 59})
        options = ["--slab-size", slab_size, "--workers", workers, "--timeout", "1m"]
        outputs.add(finish(scanner.start_worker(*options), 0))

    assert len(outputs) == 1
    total_volume = sum(found["volume"] for found in objects_in(outputs.pop()))
    assert total_volume == sum(cells.count(DENSE) for cells in slices)


def sifting_accounts_for_every_cell():
    """The finds are the unsifted lines that pass, and the summary has the rest."""
    rng = random.Random(2)
    slices = [rng.randbytes(100 * 80) for _ in range(40)]

    def scan(*options):
        scanner = Scanner(100, 80, 40, lambda z: slices[z], lost={20})
        always = ["--threshold", 200, "--retries", 0, "--timeout", "200ms", "--densities"]
        worker = scanner.start_worker(*always, *options)
        return objects_in(finish(worker, 4))

    def is_find(each):
        is_fragment = each["incomplete"] and each["volume"] >= 3
        return is_fragment or (each["volume"] >= 10 and each["peak"] >= 253)

    everything = scan()
    finds = [each for each in everything if is_find(each)]
    specks = [each["volume"] for each in everything if not is_find(each)]
    dense_count = sum(cell >= 200 for cells in slices[:20] + slices[21:] for cell in cells)
    summary = {
        "slices": 40, "missing": 1, "cut_off": False,
        "finds": len(finds), "find_cells": dense_count - sum(specks),
        "specks": len(specks), "speck_cells": sum(specks), "largest_speck": max(specks),
    }
    sieve = ["--min-volume", 10, "--min-peak", 253, "--min-fragment", 3, "--summary"]
    for slab_size, workers in [(1, 8), (7, 3), (1_000_000, 1)]:
        assert scan(*sieve, "--slab-size", slab_size, "--workers", workers) == finds + [summary]


def a_mass_may_pass_32_bits():
    """The mean is just halfway, so it would round down if any of the mass were lost."""
    slices = [b"\xfe" * 512 * 512, b"\xff" * 512 * 512]
    worker = Scanner(512, 512, 100, lambda z: slices[z % 2]).start_worker("--densities")
    assert [(each["peak"], each["mean"]) for each in objects_in(finish(worker, 0))] == [(255, 255)]


def a_lost_slice_times_out():
    scanner = Scanner(1, 1, 5, lambda z: DENSE, lost={3})
    found = objects_in(finish(scanner.start_worker("--timeout", "50ms"), 4))
    assert [(each["z"], each["incomplete"]) for each in found] == [([0, 2], True), ([4, 4], True)]


class Jammed(Scanner):
    """Where it would end, it sends `chatter` as fast as the worker reads, for a minute at most."""

    def __init__(self, chatter):
        super().__init__(1, 1, 3, lambda z: DENSE)
        self.chatter = chatter

    def talk(self, worker):
        worker.sendall(b"CORE 1 1\n")
        worker.recv(80)
        for z in range(self.depth):
            self.send(worker, z, False)
        gives_up_at = time.monotonic() + 60
        while time.monotonic() < gives_up_at:
            worker.sendall(self.chatter * 10_000)


def a_flood_from_a_jammed_scanner_is_cut_off():
    """There's always more to read, and the worker still has to keep its deadline."""
    for chatter in [b"PAUSED 3\n", b"SLICE 0 1 0\n#"]:
        worker = Jammed(chatter).start_worker("--idle-timeout", "1s", "--flush-after", "0s")
        output, errors = worker.communicate(timeout=120)
        assert (worker.returncode, errors) == (1, b"fossils: the scanner stopped scanning\n")
        assert [(each["z"], each["incomplete"]) for each in objects_in(output)] == [([0, 2], True)]


def the_log_and_the_output_can_share_a_pipe():
    """Slice 2 is given up while the objects of slice 0, more than a pipe holds, wait to be read."""
    slices = [(DENSE + ROCK) * 30_000, ROCK * 60_000]
    scanner = Scanner(60_000, 1, 3, lambda z: slices[z], lost={2})
    worker = scanner.start_worker("--timeout", "300ms", "--slab-size", 2, stderr=subprocess.STDOUT)
    wait_until_paused(scanner)
    lines = finish(worker, 4).splitlines()
    lines.remove(b"fossils: slice 2 is missing")
    assert [json.loads(line)["x"] for line in lines] == [[x, x] for x in range(0, 60_000, 2)]


def a_log_that_is_read_late_loses_no_slice():
    """Logging slice 0 blocks the worker while the scanner is on its way to answering for 2."""
    cells = DENSE + ROCK * (2000 * 2000 - 1)

    def slowly(z):
        time.sleep(0.3)
        return b"" if z == 0 else cells

    log, log_end = os.pipe()
    os.write(log_end, b"\n" * fcntl.fcntl(log_end, fcntl.F_GETPIPE_SZ))
    scanner = Scanner(2000, 2000, 4, slowly, damaged={2})
    options = ["--timeout", "2s", "--retries", 1, "--slab-size", 1]
    worker = scanner.start_worker(*options, stderr=log_end)
    os.close(log_end)
    wait_until_paused(scanner)
    time.sleep(3)
    with open(log) as lines:
        assert lines.read().strip() == "fossils: slice 0 is missing"
    assert [each["z"] for each in objects_in(finish(worker, 4))] == [[1, 3]]


def requests_pile_up_while_the_scanner_scans():
    """Every slice is damaged once, and no request is read until the core has ended."""
    depth = 250_000
    scanner = Scanner(200, 1, depth, lambda z: DENSE * 200, damaged=range(depth))
    found = objects_in(finish(scanner.start_worker("--slab-size", 1_000_000, "--timeout", "2s"), 0))
    assert [(each["volume"], each["incomplete"]) for each in found] == [(200 * depth, False)]


def running_helpers(worker):
    """Counts the threads, but for the main one, that are computing or waiting for a processor."""
    count = 0
    for path in glob.glob(f"/proc/{worker.pid}/task/*/stat"):
        with contextlib.suppress(FileNotFoundError, ProcessLookupError), open(path) as stat:
            thread, _, state = re.match(r"(\d+) \((.*)\) (.)", stat.read()).groups()
            count += int(thread) != worker.pid and state == "R"
    return count


def mostly_has_two_helpers_running(worker):
    samples = []
    for _ in range(100):
        samples.append(running_helpers(worker))
        time.sleep(0.01)
    return statistics.median(samples) >= 2


def slabs_are_labeled_at_the_same_time():
    """An endless comb is slow to label and quick to join, so the joiner is seldom running."""
    if len(os.sched_getaffinity(0)) < 2:
        return  # The runtime starts one helper for each processor.

    comb = DENSE * 512 + (DENSE + ROCK) * 256 * 255
    worker = Scanner(512, 256, None, lambda z: comb).start_worker("--workers", 2, "--slab-size", 32)
    try:
        assert any(mostly_has_two_helpers_running(worker) for _ in range(20))
    finally:
        worker.send_signal(signal.SIGTERM)

    assert len(objects_in(finish(worker, -signal.SIGTERM))) == 1


def wait_until_paused(scanner):
    for _ in range(60):
        before = scanner.scanned
        time.sleep(1)
        if 0 < before == scanner.scanned:
            return
    raise AssertionError("the scanner was never paused")


def rod_and_specks():
    """An endless rod runs beside 50 specks in every other slice."""
    return Scanner(101, 1, None, lambda z: DENSE + (ROCK + (ROCK if z % 2 else DENSE)) * 50)


def a_slow_reader_pauses_the_scanner_and_a_signal_drains():
    scanner = rod_and_specks()
    worker = scanner.start_worker()
    try:
        wait_until_paused(scanner)
        assert scanner.scanned < 1000  # Even a pipe of 1 MB is full by then.

        # Reading the output can move the pause before the worker notices the signal. With no more
        # slices on their way, it has to report just those that it holds now.
        scanner.is_halted = True
        depth = scanner.scanned
    finally:
        worker.send_signal(signal.SIGTERM)

    found = objects_in(finish(worker, -signal.SIGTERM))
    rod = {"volume": depth, "x": [0, 0], "y": [0, 0], "z": [0, depth - 1], "incomplete": True}
    assert [each for each in found if each["incomplete"]] == [rod]
    assert len(found) == 1 + 50 * depth // 2


def draining_waits_for_the_reader_until_a_second_signal():
    scanner = rod_and_specks()
    worker = scanner.start_worker()
    try:
        wait_until_paused(scanner)
        worker.send_signal(signal.SIGINT)
        time.sleep(6)  # That's longer than the runtime gives a canceled task to clean up.
        assert worker.poll() is None
        worker.send_signal(signal.SIGINT)
        assert worker.wait(timeout=20) == -signal.SIGINT
    finally:
        worker.kill()


def an_endless_core_is_screened():
    """Find 5,001 is in slice 200. The summary is last, even in a pipe that the log shares."""
    rod = {"volume": 202, "x": [0, 0], "y": [0, 0], "z": [0, 201], "incomplete": True}
    outputs = set()
    for slab_size, workers in [(1, 1), (1, 8), (7, 3), (16, 4), (1000, 256)]:
        options = ["--stop-after", 5001, "--slab-size", slab_size, "--workers", workers]
        worker = rod_and_specks().start_worker(*options, "--summary", stderr=subprocess.STDOUT)
        try:
            outputs.add(finish(worker, 0))
        finally:
            worker.kill()

    assert len(outputs) == 1
    *specks, last, log, summary = outputs.pop().splitlines()
    assert len(specks) == 5050 and json.loads(last) == rod
    assert log == b"fossils: stopped after find 5001" and json.loads(summary)["slices"] == 202


def noise_beside_a_gap_ends_a_screening_unless_it_is_sifted():
    """This is README.md's warning, and its remedy."""

    def screen(*options):
        always = ["--timeout", "200ms", "--stop-after", 1, "--min-volume", 100, "--summary"]
        worker = Scanner(64, 64, 64, noisy_sample, lost={1}).start_worker(*always, *options)
        *finds, summary = objects_in(finish(worker, 4))
        return summary["slices"], len(finds), finds[0]["volume"] >= 100

    assert screen() == (2, 83, False)
    assert screen("--min-fragment", 10) == (20, 2, True)


def memory_does_not_grow_with_the_core(*options):
    """That's 2 GB of slices, with a million objects."""
    specks = ((DENSE + ROCK * 31) * 16 + ROCK * 512 * 31) * 16
    rock = ROCK * len(specks)
    scanner = Scanner(512, 512, 8192, lambda z: rock if z % 2 else specks)
    worker = scanner.start_worker(*options, stdout=subprocess.DEVNULL)
    _, status, usage = os.wait4(worker.pid, 0)
    assert status == 0
    assert usage.ru_maxrss < 100 * 1024, f"{usage.ru_maxrss} KB"  # Six slabs are 24 MB.


def memory_does_not_grow_with_the_specks():
    """That's 20 million specks, so five bytes kept for each would be too many."""
    slices = [(DENSE + ROCK) * 500, (ROCK + DENSE) * 500]
    scanner = Scanner(1000, 1, 40_000, lambda z: slices[z % 2])
    worker = scanner.start_worker("--min-volume", 2, "--summary")
    summary = json.loads(worker.stdout.read())
    _, status, usage = os.wait4(worker.pid, 0)
    assert status == 0 and summary["specks"] == 20_000_000
    assert usage.ru_maxrss < 90 * 1024, f"{usage.ru_maxrss} KB"


# These go first, since a child's peak memory starts from this process's.
memory_does_not_grow_with_the_core()
memory_does_not_grow_with_the_core("--stop-after", 1_000_000)
memory_does_not_grow_with_the_specks()
settings_do_not_change_the_output()
sifting_accounts_for_every_cell()
a_mass_may_pass_32_bits()
a_lost_slice_times_out()
a_flood_from_a_jammed_scanner_is_cut_off()
the_log_and_the_output_can_share_a_pipe()
a_log_that_is_read_late_loses_no_slice()
requests_pile_up_while_the_scanner_scans()
slabs_are_labeled_at_the_same_time()
a_slow_reader_pauses_the_scanner_and_a_signal_drains()
draining_waits_for_the_reader_until_a_second_signal()
an_endless_core_is_screened()
noise_beside_a_gap_ends_a_screening_unless_it_is_sifted()
