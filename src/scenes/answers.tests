// What the worker should print and log. The slow models here call none of the program's code.
import json
import server/scenarios { CommandResult }
import ../model { Core }
import ../objects { Object }
import ../sifting { Sieve }

// The report of an object in a core that's one row high.
pub fn line(volume: Int, x: Str, z: Str, is_incomplete: Bool = false) -> Text {
  "\{\"volume\":{volume},\"x\":[{x}],\"y\":[0,0],\"z\":[{z}],\"incomplete\":{is_incomplete}}\n"
}

pub fn lines(texts: [Str]) -> Text { texts.map(text => "{text}\n").join("") }

// The ends of two summaries.
pub const no_specks = `"specks":0,"speck_cells":0,"largest_speck":0}` + "\n"
pub const no_objects = `"finds":0,"find_cells":0,"specks":0,"speck_cells":0,"largest_speck":0}`

pub fn missing(z: Int) -> Text { "fossils: slice {z} is missing\n" }
pub fn stopped_after(count: Int) -> Text { "fossils: stopped after find {count}\n" }

pub const no_greeting = "fossils: the scanner didn't begin with CORE, a width and a height\n"
pub const hung_up = "fossils: the scanner closed the connection\n"
pub const stopped_scanning = "fossils: the scanner stopped scanning\n"
pub const past_the_end = "fossils: the scanner scanned past the end that it gave\n"

fn as_json(object: Object) -> Text {
  json.object()
    .put("volume", object.volume)
    .put("x", [object.x.low, object.x.high])
    .put("y", [object.y.low, object.y.high])
    .put("z", [object.z.low, object.z.high])
    .put("incomplete", object.is_incomplete)
    .finish()
}

pub fn expected_output(core: Core, is_cut_off: Bool) -> Text {
  core.objects(is_cut_off).map(object => as_json(object) + "\n").join("")
}

pub fn outputs_when_cut_off(core: Core) -> List<Text> {
  List.filled_by(core.slices.size + 1, count => {
    expected_output(Core { ..core, slices: core.slices[..count] }, is_cut_off: true)
  })
}

fn expected_log(core: Core) -> Text {
  var log = ""
  for z, cells in core.slices {
    if cells is none { log.add(missing(z)) }
  }

  log
}

fn expected_exit_code(core: Core) -> Int {
  if core.slices.any(cells => cells is none) { 4 } else { 0 }
}

// How a run with none of the options for sifting ends, once the whole core has been scanned.
pub fn expected_run(core: Core) -> CommandResult {
  CommandResult {
    exit_code: expected_exit_code(core),
    stdout: expected_output(core, is_cut_off: false),
    stderr: expected_log(core),
  }
}

fn is_speck(object: Object, sieve: Sieve) -> Bool {
  falls_short = object.volume < sieve.min_volume or object.peak < sieve.min_peak
  falls_short and (not object.is_incomplete or object.volume < sieve.min_fragment)
}

// A slow model of the output with --densities and --summary.
pub fn expected_report(core: Core, sieve: Sieve, is_cut_off: Bool) -> Text {
  var output = "", finds = List<Int>(), specks = List<Int>()
  for object in core.objects(is_cut_off) {
    if is_speck(object, sieve) {
      specks.push(object.volume)
      continue
    }

    finds.push(object.volume)
    mean = (F64(object.mass) / F64(object.volume)).round()
    output.add(as_json(object).trim_suffix("}") + ",\"peak\":{object.peak},\"mean\":{mean}}\n")
  }

  summary = json.object()
    .put("slices", core.slices.size)
    .put("missing", core.slices.count(cells => cells is none))
    .put("cut_off", is_cut_off)
    .put("finds", finds.size)
    .put("find_cells", finds.sum())
    .put("specks", specks.size)
    .put("speck_cells", specks.sum())
    .put("largest_speck", specks.max() else 0)
    .finish()
  "{output}{summary}\n"
}

// A slow model of --stop-after. It takes a slice at a time, until enough finds have ended.
pub fn used_by_stop(core: Core, sieve: Sieve, count: Int) -> Core? {
  for size in 1..=core.slices.size {
    used = Core { ..core, slices: core.slices[..size] }
    ended = used.objects(is_cut_off: true).filter(object => object.z.high < size - 1)
    if ended.count(object => not is_speck(object, sieve)) >= count { return used }
  }

  none
}

// How a run with --densities and --summary ends. It was stopped if there's a line to say so.
pub fn expected_result(used: Core, sieve: Sieve, stop_line: Str = "") -> CommandResult {
  CommandResult {
    exit_code: expected_exit_code(used),
    stdout: expected_report(used, sieve, is_cut_off: stop_line != ""),
    stderr: expected_log(used) + stop_line,
  }
}

pub fn expected_screening(core: Core, sieve: Sieve, count: Int) -> CommandResult {
  used = used_by_stop(core, sieve, count) else return expected_result(core, sieve)
  expected_result(used, sieve, stop_line: stopped_after(count))
}
