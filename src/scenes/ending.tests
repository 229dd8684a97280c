// When the scanner's END counts, and when the scan is cut off in spite of it.
import server/scenarios { CommandResult, close, write_bytes }
import ../main { Few, expect_run, options_for, say, with_plain_worker, with_worker }
import ../model { Core }
import ../sifting { Sieve }
import ./answers { expected_report, hung_up, line, missing, no_specks, past_the_end }
import ./messages { bone, damaged, drawn, ended_scan_of, slice }

test "an END that's contradicted doesn't count" with scenarios {
  later: Text = each(bone(2) + "END 3\n", "PAUSED 3\n", "END 3\n", "END 1\n", "SLICE 2 3 0\n")
  summary = `{"slices":2,"missing":0,"cut_off":true,"finds":1,"find_cells":2,` + no_specks
  stdout = line(2, "0,0", "0,1", is_incomplete: true) + summary
  expected = CommandResult { exit_code: 1, stdout, stderr: past_the_end }
  sent = bone(0) + bone(1) + "END 2\n" + later
  expect_run(["CORE 3 1\n", sent], "{drawn} --min-volume 3 --summary", expected)
}

test "any other failure leaves an END standing" with scenarios {
  sent = slice(0, "   ") + damaged(1) + slice(2, "   ") + bone(3) + "END 4\n"
  summary = `{"slices":4,"missing":1,"cut_off":false,"finds":1,"find_cells":1,` + no_specks
  expect_run(["CORE 3 1\n", sent], "{drawn} --summary", CommandResult {
    exit_code: 1,
    stdout: line(1, "0,0", "3,3") + summary,
    stderr: missing(1) + hung_up,
  })
}

test "a scanner that fails after it has given the end cuts nothing off" with scenarios {
  with_worker("", worker => {
    _ = say("CORE 3 1\n" + damaged(0) + slice(1, "   ") + slice(2, "#  ") + "END 3\n")
    close("scanner")
    expect worker.wait_for_exit(1s) == 1 and worker.stdout() == line(1, "0,0", "2,2")
  })
}

test "the worker doesn't wait to see what follows an END" with scenarios {
  expected = CommandResult { stdout: line(2, "0,0", "0,1") }
  expect_run(["CORE 3 1\n", bone(0) + bone(1) + "END 2\n", bone(2) + "END 3\n"], drawn, expected)
}

// What a scanner may say after its END.
type Afterword =
  | same_end
  | same_pause
  | earlier_end
  | later_end
  | later_pause
  | good_slice
  | damaged_slice
  | short_slice
  | half_a_slice
  | bad_line

fn Afterword.spoken(self, core: Core) -> Text {
  depth = core.slices.size
  size = core.width * core.height
  match self {
    :same_end => "END {depth}\n"
    :same_pause => "PAUSED {depth}\n"
    :earlier_end => "END {depth - 1}\n"
    :later_end => "END {depth + 1}\n"
    :later_pause => "PAUSED {depth + 1}\n"
    :good_slice => slice(depth, "#".repeat(size))
    :damaged_slice => "SLICE {depth + 1} {size} 0\n" + "#".repeat(size)
    :short_slice => slice(depth, "")
    :half_a_slice => "SLICE {depth} {size} 0\n" + "#".repeat(size / 2)
    :bad_line => "OOPS\n"
  }
}

test "the scan is cut off just if the worker has read something that contradicts the END" (
  seed: u32,
  afterwords: List<Afterword>,
  slab_size: Few,
) with scenarios {
  var core = model.random_core(seed, percent_missing: 0)

  // A slice that's still awaited keeps the worker reading. Without one, it's all one write.
  is_waiting = each(false, true)
  blank = List.filled(core.width * core.height, u8(0))
  core.slices.insert(0, if is_waiting { none } else { some(blank) })
  scan = ended_scan_of(core.width, core.height, core.slices.map(cells => cells else []))
  later = afterwords.first_items(3).map(word => word.spoken(core)).join("")
  fault = afterwords.first_items(3).first_where(word => word is not :same_end | :same_pause)
  is_contradicted = fault is some(word) and word is not :bad_line

  with_plain_worker("{options_for(Sieve {})} --slab-size {slab_size} --max-slabs 20", worker => {
    _ = write_bytes("scanner", if is_waiting { scan } else { concat([scan, later]) }, 2s)
    if is_waiting { _ = say(later) }
    close("scanner")
    expect worker.wait_for_exit(1s) == if is_waiting or fault is not none { 1 } else { 0 }
    expect worker.stdout() == expected_report(core, Sieve {}, is_cut_off: is_contradicted)
    expect worker.stderr().ends_with(past_the_end) == is_contradicted
  })
}
