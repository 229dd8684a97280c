// The options are checked before the scanner is tried, so these tests have no scanner.
import server/scenarios
import ../main { run_alone }

// The complaint has to name the option.
fn expect_refused(arguments: Str, option: Str) {
  outcome = run_alone(arguments)
  expect outcome.exit_code == 2 and outcome.stdout == "" and outcome.stderr.contains(option)
}

test "the scanner's address is needed, with its port" with scenarios {
  expect_refused(each("", "--scanner 127.0.0.1"), "--scanner")
}

test "a wrong option is refused by name" with scenarios {
  wrong = each(
    "--slabs 4",
    "--threshold 256",
    "--slab-size 0",
    "--slab-size 1000001",
    "--workers 0",
    "--workers 257",
    "--max-slabs 0",
    "--max-slabs 1000001",
    "--flush-after soon",
    "--timeout 0s",
    "--timeout 0s --retries 0",
    "--timeout soon",
    "--retries -1",
    "--retries 1.5",
    "--idle-timeout 0s",
    "--idle-timeout never",
    "--idle-timeout -1s",
    "--min-volume 0",
    "--min-volume 1.5",
    "--min-peak 256",
    "--min-peak -1",
    "--min-fragment 0",
    "--stop-after 0",
    "--stop-after -1",
    "--stop-after 1.5",
    "--stop-after",
  )

  expect_refused("--scanner 127.0.0.1:1 {wrong}", option: wrong.cut(' ').0)
}

test "with options that are right, the worker goes on to try the scanner" with scenarios {
  options = each(
    "",
    "--threshold 255 --workers 256 --slab-size 1000000 --max-slabs 1000000",
    "--timeout 300ms --retries 0",
    "--idle-timeout 1s --flush-after 0s",
    "--min-volume 1 --min-peak 0 --min-fragment 1",
    "--min-volume 5000000000 --min-peak 255 --min-fragment 10 --densities --summary",
    "--stop-after 1",
    "--stop-after 5000000000 --min-volume 100 --summary",
    "--stop-after 1 --retries 0 --summary",
    "--stop-after 1 --min-volume 100 --min-fragment 10",
  )

  outcome = run_alone("--scanner 127.0.0.1:1 {options}")
  expect outcome.exit_code == 1 and outcome.stdout == ""
  expect outcome.stderr.starts_with("fossils: can't reach the scanner: ")
}
