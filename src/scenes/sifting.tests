// Sifting, the densities and the summary.
import server/scenarios { CommandResult }
import ../main { Few, expect_run, options_for, run_worker, say, with_fake_scanner, with_worker }
import ../model
import ../sifting { Sieve }
import ./answers {
  expected_result, hung_up, line, lines, missing, no_greeting, no_objects, past_the_end,
}
import ./fake_scanner { Habits, ResendCounts, Resends }
import ./messages { ended_scan_of, scan_of, slice }

with Resends = ResendCounts {}

const three_objects: List<List<u8>> = [
  [200, 130, 0, 250, 0, 0],
  [0, 131, 0, 0, 0, 140],
  [0, 0, 0, 0, 0, 141],
]

test "--densities ends each line with the peak and the mean" with scenarios {
  stdout = lines([
    `{"volume":1,"x":[3,3],"y":[0,0],"z":[0,0],"incomplete":false,"peak":250,"mean":250}`,
    `{"volume":3,"x":[0,1],"y":[0,0],"z":[0,1],"incomplete":false,"peak":200,"mean":154}`,
    `{"volume":2,"x":[5,5],"y":[0,0],"z":[1,2],"incomplete":false,"peak":141,"mean":141}`,
  ])

  expect_run([ended_scan_of(6, 1, three_objects)], "--densities", CommandResult { stdout })
}

// Two objects with the same box and volume. One cell of the first is `corner`.
fn twins(first: u8, corner: u8, second: u8) -> List<u8> {
  ended_scan_of(3, 3, [
    [corner, first, first, first, 0, 0, first, 0, second],
    [first, 0, 0, 0, 0, 0, 0, 0, second],
    [first, 0, second, 0, 0, second, second, second, second],
  ])
}

test "objects that tie go by their peak, and then by their mean" with scenarios {
  (stream, earlier, later) = each(
    (twins(200, 200, 150), `"peak":150,"mean":150}`, `"peak":200,"mean":200}`),
    (twins(150, 150, 200), `"peak":150,"mean":150}`, `"peak":200,"mean":200}`),
    (twins(130, 200, 150), `"peak":150,"mean":150}`, `"peak":200,"mean":140}`),
    (twins(130, 200, 200), `"peak":200,"mean":140}`, `"peak":200,"mean":200}`),
  )

  box = `{"volume":7,"x":[0,2],"y":[0,2],"z":[0,2],"incomplete":false,`
  options = "--densities --slab-size {each(1, 2, 16)}"
  expect_run([stream], options, CommandResult { stdout: lines([box + earlier, box + later]) })
}

test "an object is judged whole, with all its branches" with scenarios {
  fork = ended_scan_of(3, 1, [[255, 0, 128], [128, 0, 128], [128, 128, 128]])
  found = `{"volume":7,"x":[0,2],"y":[0,0],"z":[0,2],"incomplete":false,"peak":255,"mean":146}`
  min_volume = each(7, 8)
  stdout = if min_volume == 7 { lines([found]) } else { "" }
  options = "--min-volume {min_volume} --min-peak 255 --densities --slab-size {each(1, 2, 16)}"
  expect_run([fork], options, CommandResult { stdout })
}

test "by default, even one cell of no density is a find" with scenarios {
  stdout = `{"volume":1,"x":[0,0],"y":[0,0],"z":[0,0],"incomplete":false,"peak":0,"mean":0}` + "\n"
  expect_run([ended_scan_of(1, 1, [[0]])], "--threshold 0 --densities", CommandResult { stdout })
}

test "a find is printed as soon as it ends, and a slab of specks frees its room" with scenarios {
  with_worker("--min-volume 2 --slab-size 2 --max-slabs 1", worker => {
    _ = say("CORE 3 1\n")
    expect say(slice(0, "# #") + slice(1, "   ")) == "PAUSE-AT 4\n" and worker.stdout() == ""
    _ = say(slice(2, "## ") + slice(3, "  #"))
    expect worker.stdout() == line(2, "0,1", "2,2")
  })
}

test "the summary accounts for what was left out" with scenarios {
  options = "--min-volume 2 --min-peak 200 --summary"
  stdout = lines([
    `{"volume":3,"x":[0,1],"y":[0,0],"z":[0,1],"incomplete":false}`,
    `{"slices":3,"missing":0,"cut_off":false,"finds":1,"find_cells":3,`
      + `"specks":2,"speck_cells":3,"largest_speck":2}`,
  ])

  expect_run([ended_scan_of(6, 1, three_objects)], options, CommandResult { stdout })
}

test "beside a missing slice, a small fragment is a find only by its peak" with scenarios {
  stream = ended_scan_of(4, 1, [[130, 130, 0, 130], [], [130, 0, 0, 250], [0, 130, 130, 0]])
  stdout = lines([
    `{"volume":2,"x":[0,1],"y":[0,0],"z":[0,0],"incomplete":true}`,
    `{"volume":1,"x":[3,3],"y":[0,0],"z":[2,2],"incomplete":true}`,
    `{"slices":4,"missing":1,"cut_off":false,"finds":2,"find_cells":3,`
      + `"specks":3,"speck_cells":4,"largest_speck":2}`,
  ])

  expected = CommandResult { exit_code: 4, stdout, stderr: missing(1) }
  expect_run([stream], "--min-peak 200 --min-fragment 2 --summary", expected, stays_for: 1m)
}

test "when the scanner fails, what's cut off is a find, and the summary follows" with scenarios {
  (last_words, stderr) = each(("", hung_up), ("END 2\n", past_the_end), ("SLICE 3 6 0\n#", hung_up))
  stream = concat([scan_of(6, 1, three_objects), last_words])
  stdout = lines([
    `{"volume":2,"x":[5,5],"y":[0,0],"z":[1,2],"incomplete":true}`,
    `{"slices":3,"missing":0,"cut_off":true,"finds":1,"find_cells":2,`
      + `"specks":2,"speck_cells":4,"largest_speck":3}`,
  ])

  expected = CommandResult { exit_code: 1, stdout, stderr }
  expect_run([stream], "--min-volume 100 --summary", expected, stays_for: 1m)
}

test "a scan with no slice to use has a summary too" with scenarios {
  all_missing = List.filled_by(40, z => missing(z)).join("") + hung_up
  (sent, exit_code, stderr, slices) = each(
    ("END 0\n", 0, Text(""), `{"slices":0,"missing":0,"cut_off":false,`),
    ("", 1, hung_up, `{"slices":0,"missing":0,"cut_off":true,`),
    ("PAUSED 40\n", 1, all_missing, `{"slices":40,"missing":40,"cut_off":true,`),
    ("END 40\n", 1, all_missing, `{"slices":40,"missing":40,"cut_off":false,`),
  )

  expected = CommandResult { exit_code, stdout: lines([slices + no_objects]), stderr }
  expect_run(["CORE 1 1\n{sent}"], "--summary --timeout 1h", expected, stays_for: 1m)
}

test "there's no summary if the scanner never greeted" with scenarios {
  (sent, stderr) = each(("CORE 1", hung_up), ("CORE 0 0\n", no_greeting))
  expect_run([sent], "--summary", CommandResult { exit_code: 1, stderr }, stays_for: 1m)
}

test "a summary that can't be written is lost output" with scenarios {
  with_worker("--summary --slab-size 1", worker => {
    _ = say("CORE 1 1\n" + slice(0, "#") + slice(1, " "))
    expect worker.stdout() == line(1, "0,0", "0,0")
    worker.close_output()
    _ = say("END 2\n")
    expect worker.wait_for_exit(1s) == 3 and worker.stderr().contains("output was lost")
  })
}

test "whatever the sieve, the report is the model's, and the log and the exit code don't change" (
  seed: u32,
  min_volume: Few,
  min_fragment: Few,
  slab_size: Few,
  workers: Few,
) with scenarios {
  core = model.random_core(seed, percent_missing: 10)
  sieve = Sieve { min_volume, min_peak: each(0, 130, 220), min_fragment }
  with_fake_scanner(core, Habits {}, () => {
    outcome = run_worker("{options_for(sieve)} --slab-size {slab_size} --workers {workers}")
    expect outcome == expected_result(core, sieve)
  })
}
