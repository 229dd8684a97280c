// Ways to run the real main on a simulated machine. The tests that use them are in scenes/, with a
// file for each subject.
import server/scenarios {
  CommandResult, HostProcess, close, listen_at, run_command, start_command, write, write_bytes,
}
import ./model { Core }
import ./scenes/fake_scanner { Habits }
import ./scenes/messages { drawn }

// A small setting, for a test to draw.
pub type Few = Int where 1 <= it <= 5

// The options that the models in scenes/answers.tests assume.
pub fn options_for(sieve: Sieve) -> Text {
  "--densities --summary --min-volume {sieve.min_volume} "
    + "--min-peak {sieve.min_peak} --min-fragment {sieve.min_fragment}"
}

pub fn start_worker(options: Str) -> HostProcess {
  start_command("--scanner 127.0.0.1:7000 {options}")
}

pub fn run_worker(options: Str) -> CommandResult {
  run_command("--scanner 127.0.0.1:7000 {options}")
}

// Runs the worker with no scanner there.
pub fn run_alone(arguments: Str) -> CommandResult {
  var outcome = CommandResult {}
  scenarios.run(main, autostart: false, () => { outcome = run_command(arguments) })
  outcome
}

// Starts the worker, with the test as its scanner.
pub fn with_plain_worker(options: Str, scene: fn(HostProcess)) {
  scenarios.run(main, autostart: false, () => {
    listen_at("scanner", 7000)
    scene(start_worker(options))
  })
}

// The same, for slices that are drawn as text.
pub fn with_worker(options: Str, scene: fn(HostProcess)) {
  with_plain_worker("{drawn} {options}", scene)
}

// Runs `scanner` in the background. The scene starts the worker.
pub fn with_scanner<E>(scanner: concurrent fn() fails E, scene: fn()) {
  // A write fails once the worker has gone, and the tests judge the worker by its output.
  scenarios.run(main, autostart: false, beside: () => scanner() catch _ {}, scene)
}

// A scanner with these habits serves the core.
pub fn with_fake_scanner(core: Core, habits: Habits, scene: fn()) {
  with_scanner(() => fake_scanner.serve(core, habits), scene)
}

// The scanner sends `sent`, and then only reads, once in each interval.
pub fn with_mute_scanner(sent: Str, read_interval: Duration, scene: fn()) {
  with_scanner(() => fake_scanner.say_and_listen(sent, read_interval), scene)
}

// Sends as the scanner, and returns what the worker has sent by a moment later.
pub fn say(text: Str) -> Text {
  write("scanner", text, 200ms).map(reply => reply.body).join("")
}

// Sends the pieces as the scanner, each after a wait, for as long as the worker runs.
pub fn say_slowly(worker: HostProcess, interval: Duration, pieces: [Text]) {
  for piece in pieces {
    if worker.wait_for_exit(interval) is not none { return }
    _ = write("scanner", piece, 0s)
  }
}

pub fn expect_exit(worker: HostProcess, time_limit: Duration, expected: CommandResult) {
  expect worker.wait_for_exit(time_limit) == expected.exit_code
  expect worker.stdout() == expected.stdout and worker.stderr() == expected.stderr
}

// The scanner makes each of the writes, stays for a while, and hangs up.
pub fn expect_run(writes: [[u8]], options: Str, expected: CommandResult, stays_for: Duration = 0s) {
  with_plain_worker(options, worker => {
    for bytes in writes {
      if worker.exit_code() is none { _ = write_bytes("scanner", bytes, 50ms) }
    }

    if worker.wait_for_exit(stays_for) is none { close("scanner") }
    expect_exit(worker, 1s, expected)
  })
}
