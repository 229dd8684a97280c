// fossils --scanner HOST:PORT [OPTIONS]
import cli
import io
import settings
import sockets
import tasks
import ./chasing { Patience }
import ./failures { Failure }
import ./intake { Count, Policy }
import ./job { Job }
import ./joiner { Outcome }
import ./pipeline { WorkerCount }
import ./protocol { Side }
import ./report { Contents }
import ./scanner
import ./sifting { Sieve, Volume }
import ./stopping { FindCount }

// Finds the dense objects in a scanner's slices, and prints each find as JSON when it ends.
data Options {
  scanner: settings.Peer,       // the scanner's address
  threshold: u8 = 128,          // the lowest density that counts as dense
  slab_size: Count = 16,        // how many slices make a slab
  workers: WorkerCount = 4,     // how many slabs to label at once
  max_slabs: Count?,            // how many slabs to hold (default: 2 more than the workers)
  flush_after: Duration = 1s,   // how long a slice waits for its slab to fill
  timeout: Timeout = 5s,        // how long the scanner may take over one slice
  retries: Size = 2,            // how many times to request a damaged slice again
  idle_timeout: Timeout = 10m,  // how long the scanner may go without progress, unless it's paused
  min_volume: Volume = 1,       // the least volume of a find
  min_peak: u8 = 0,             // the least peak density of a find
  min_fragment: Volume = 1,     // the volume at which an incomplete object is always a find
  stop_after: FindCount?,       // cut the scan short once this many finds have ended
  densities: Bool,              // print each object's peak and mean density
  summary: Bool,                // end with an account of the finds and the specks
}

Options is cli.Cli

type Timeout = Duration where it > 0s, "must be more than 0s"

const scanner_failed: u8 = 1
const output_lost: u8 = 3
const slices_missing: u8 = 4

fn Options.policy(self) -> Policy {
  Policy {
    slab_size: @slab_size,
    // That's one for each worker, one that's being gathered and one that's being joined.
    max_slabs: @max_slabs else (@workers + 2),
    flush_after: @flush_after,
  }
}

fn Options.job(self, width: Side) -> Job {
  contents = Contents {
    sieve: Sieve { min_volume: @min_volume, min_peak: @min_peak, min_fragment: @min_fragment },
    has_densities: @densities,
    has_summary: @summary,
  }

  Job { width, threshold: @threshold, stop_after: @stop_after, contents }
}

fn run(options: Options) -> u8 {
  policy = options.policy()
  patience = Patience { timeout: options.timeout, retries: options.retries }
  var source = scanner.connect(
    options.scanner, policy, patience, options.idle_timeout,
  ) catch trouble {
    if tasks.is_canceled() { return 0 }
    return io.report(scanner_failed, "fossils: {trouble}")
  }

  job = options.job(source.shape.width)
  outcome = pipeline.run(job, options.workers, () => source.feed())
  log_ending(outcome, source.failure)
}

// Logs what went wrong, if anything did, and returns the exit code for the worst of it.
fn log_ending(outcome: Outcome, failure: Failure?) -> u8 {
  if outcome.end is :output_lost(cause) { Log.line("fossils: output was lost: {cause}") }

  logged = if failure is some(it) and it.is_logged(outcome) { some(it.trouble) } else { none }
  if logged is some(trouble) { Log.line("fossils: {trouble}") }

  if outcome.end is :output_lost(_) { return output_lost }
  if logged is not none { return scanner_failed }
  if outcome.missing_count > 0 { slices_missing } else { 0 }
}

fn main() -> u8 {
  options = cli.read<Options>("fossils") catch e { return cli.report(e) }

  // A signal starts draining, which takes as long as the reader of the output makes it.
  (exit_code, received) = sockets.until_signal([:int, :term, :hup], forever, () => run(options))

  // Ending by the signal says that the drain went well, so it mustn't hide a failure.
  if exit_code == 0 and received is some(signal) { Signals.exit_with_signal(signal) }
  exit_code
}
