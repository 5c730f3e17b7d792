// The command. This is the only module that reads or writes anything.
import cli
import io
import markup
import random { Rng }
import system
import ./design { Design, InvalidDesign }
import ./drawing
import ./layout { Layout }
import ./layout_file { InvalidLayout }
import ./preview
import ./repair
import ./report
import ./resume { Verdict }
import ./scatter
import ./survey { Survey }

// Scatters the motifs in DESIGN over a seamless fabric tile, and writes tile.svg, preview.svg and
// layout.json in FOLDER.
data Options {
  design: cli.File,
  folder: cli.File,
  from: cli.File?,       // start from this layout
  seed: Int = 1,         // another seed gives another toss
  tries: Size = 10_000,  // how many repairs to try
  repeats: Repeats = 4,  // how many tiles the preview shows each way
}

// At the most, a tile is down to about one pixel.
type Repeats = Int where 1 <= it <= 1000

Options is cli.Cli { design as "DESIGN", folder as "FOLDER" }

type Failure = bad_input(Text) | write_failed(Text)

fn run(options: Options) {
  // Both pictures, the saved layout and the report show the repaired layout, of the design that was
  // read.
  claim before drawing.tile(layout) {
    last repair.improve returned outcome
      and identical(layout, outcome.survey.layout)
      and last design.parse returned wanted
      and identical(layout.design, wanted)
  }

  // A pinned copy is where the file puts it, turned as the file turns it, or nothing is drawn.
  claim before drawing.tile(layout) {
    options.from is none
      or (last layout_file.parse returned entries and resume.honors_pins(layout, entries))
  }

  // Without --from, nothing is saved until layout.json is seen to be no file, to be invalid or to
  // have no pins.
  claim never uses io.save except [save]
  claim before save(_, _, _, _, _) {
    options.from is not none
      or (last io.stat returned found and found?.kind != :file)
      or layout_file.parse failed
      or (last layout_file.parse returned entries and not entries.any(entry => entry.pinned))
  }

  claim before layout_file.text(layout) {
    last repair.improve returned outcome and identical(layout, outcome.survey.layout)
  }

  claim before preview.draw(shown, repeats) {
    last repair.improve returned outcome
      and identical(shown, outcome.survey)
      and repeats == options.repeats
  }

  // A strip that's no wider than the clearance is never marked as a lane.
  claim before preview.draw(shown, _) {
    every found in shown.flaws {
      if found.kind is :lane(band) { band.width > shown.layout.design.clearance }
    }
  }

  claim before report.summary(_, reported) {
    last repair.improve returned outcome and identical(reported, outcome)
  }

  source = io.read(options.design.path()) catch e { fail Failure.bad_input("{e}") }
  wanted = design.parse(source) catch InvalidDesign(e) {
    fail Failure.bad_input("{options.design.text()}: {e.message}")
  }

  if options.from is none { refuse_if_pinned(options.folder.path()) }
  early_lock = lock_own_layout(options)
  var rng = random.new(options.seed)
  (filled, opening) = first_layout(options, wanted, edit rng)
  start = Survey.of(filled)
  outcome = repair.improve(start, options.tries, edit rng)
  {
    save(
      options,
      early_lock,
      drawing.tile(outcome.survey.layout),
      layout_file.text(outcome.survey.layout),
      preview.draw(outcome.survey, options.repeats),
    )
    io.write_stdout(opening + report.summary(start, outcome))
  } catch io.Error(e) {
    fail Failure.write_failed("{e}")
  }
}

// A layout.json that can't be read may have pins, so that stops the run too.
fn refuse_if_pinned(folder: Path) {
  path: Path = "{folder}/layout.json"
  found = io.stat(path) catch e { fail Failure.write_failed("{e}") }
  if found?.kind != :file { return }
  source = io.read(path) catch e { fail Failure.write_failed("{e}") }
  entries = layout_file.parse(source) catch InvalidLayout(_) { return }
  if entries.any(entry => entry.pinned) {
    name = path.display()
    fail Failure.bad_input("{name} has pinned copies. To go on from it, add --from {name}")
  }
}

// A run that goes on from its folder's own layout locks the folder before it reads that. Otherwise
// it would undo whatever another run saved in the meantime.
fn lock_own_layout(options: Options) -> io.Lock? {
  file = try options.from
  folder = options.folder.path()
  is_there = io.exists(file.path()) catch e { fail Failure.bad_input("{e}") }
  {
    if not is_there or not io.is_within(file.path(), "{folder}/layout.json") { return none }
    io.lock("{folder}/")
  } catch e {
    fail Failure.write_failed("{e}")
  }
}

// Returns the layout to repair, and what the report says about where it came from.
fn first_layout(options: Options, wanted: Design, edit rng: Rng) -> (Layout, Text) {
  file = options.from else return (scatter.toss(wanted, edit rng), "")
  source = io.read(file.path()) catch e { fail Failure.bad_input("{e}") }
  entries = layout_file.parse(source) catch InvalidLayout(e) {
    fail Failure.bad_input("{file.text()}: {e.message}")
  }

  (filled, account) = resume.fill_around(wanted, entries, edit rng) catch Verdict(pin) {
    fail Failure.bad_input("{file.text()}: {pin.describe()}")
  }

  (filled, report.opening(account))
}

fn save(
  options: Options,
  early_lock: io.Lock?,
  tile_svg: Html,
  layout_json: Str,
  preview_svg: Html,
) {
  folder = options.folder.path()
  io.make_folders(folder)
  for name in ["tile.svg", "layout.json", "preview.svg"] {
    if io.is_same_file("{folder}/{name}", options.design.path()) {
      fail Failure.bad_input("{name} would overwrite the design")
    }
  }

  for name in ["tile.svg", "preview.svg"] {
    if options.from is some(file) and io.is_same_file("{folder}/{name}", file.path()) {
      fail Failure.bad_input("{name} would overwrite the layout")
    }
  }

  // A preview mustn't be left beside another run's tile or layout, wherever this one stops.
  _lock: io.Lock? = if early_lock is none { io.lock("{folder}/") } else { none }
  io.save("{folder}/preview.svg", preview.unfinished().text())
  io.save("{folder}/tile.svg", tile_svg.text())
  io.save("{folder}/layout.json", layout_json)
  io.save("{folder}/preview.svg", preview_svg.text())
}

fn main() -> u8 {
  options = cli.read<Options>("toss") catch e { return cli.report(e) }
  run(options) catch failure {
    return match failure {
      :bad_input(message) => io.report(2, "toss: {system.unquoted_line(message)}")
      :write_failed(message) => io.report(3, "toss: {system.unquoted_line(message)}")
    }
  }

  0
}
