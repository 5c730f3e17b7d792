// The command. This is the only module that reads or writes anything.
import cli
import io
import markup
import random { Rng }
import system
import ./design { Design, InvalidDesign }
import ./drawing
import ./layout { Layout }
import ./layout_file { InvalidLayout }
import ./preview
import ./repair
import ./report
import ./resume { Verdict }
import ./scatter
import ./survey { Survey }

// Scatters the motifs in DESIGN over a seamless fabric tile, and writes tile.svg, preview.svg and
// layout.json in FOLDER.
data Options {
  design: cli.File,
  folder: cli.File,
  from: cli.File?,       // start from this layout
  seed: Int = 1,         // another seed gives another toss
  tries: Size = 10_000,  // how many repairs to try
  repeats: Repeats = 4,  // how many tiles the preview shows each way
}

// At the most, a tile is down to about one pixel.
type Repeats = Int where 1 <= it <= 1000

Options is cli.Cli { design as "DESIGN", folder as "FOLDER" }

type Failure = bad_input(Text) | write_failed(Text)

fn run(options: Options) {
  // Both pictures, the saved layout and the report show the repaired layout, of the design that was
  // read.
  claim before drawing.tile(layout) {
    last repair.improve returned outcome
      and identical(layout, outcome.survey.layout)
      and last design.parse returned wanted
      and identical(layout.design, wanted)
  }

  // A pinned copy is where the file puts it, turned as the file turns it, or nothing is drawn.
  claim before drawing.tile(layout) {
    options.from is none
      or (last layout_file.parse returned entries and resume.honors_pins(layout, entries))
  }

  // Without --from, nothing is saved until layout.json is seen to be no file, to be invalid or to
  // have no pins. That's claimed as the folder is made, since the checks after that look at other
  // files.
  claim never uses io.save except [OutputFolder.save]
  claim before OutputFolder.save(_, _, _, _) { OutputFolder.make returned _ }
  claim before OutputFolder.make(_) {
    options.from is not none
      or (last io.stat returned found and found?.kind != :file)
      or layout_file.parse failed
      or (last layout_file.parse returned entries and not entries.any(entry => entry.pinned))
  }

  claim before layout_file.text(layout) {
    last repair.improve returned outcome and identical(layout, outcome.survey.layout)
  }

  claim before preview.draw(shown, repeats) {
    last repair.improve returned outcome
      and identical(shown, outcome.survey)
      and repeats == options.repeats
  }

  // A strip that's no wider than the clearance is never marked as a lane.
  claim before preview.draw(shown, _) {
    every found in shown.flaws {
      if found.kind is :lane(band) { band.width > shown.layout.design.clearance }
    }
  }

  claim before report.summary(_, reported) {
    last repair.improve returned outcome and identical(reported, outcome)
  }

  source = io.read(options.design.path()) catch e { fail Failure.bad_input("{e}") }
  wanted = design.parse(source) catch InvalidDesign(e) {
    fail Failure.bad_input("{options.design.text()}: {e.message}")
  }

  folder = OutputFolder.open(options) catch io.Error(e) { fail Failure.write_failed("{e}") }
  var rng = random.new(options.seed)
  (filled, opening) = first_layout(options, wanted, edit rng)
  start = Survey.of(filled)
  outcome = repair.improve(start, options.tries, edit rng)
  tile_svg = drawing.tile(outcome.survey.layout)
  layout_text = layout_file.text(outcome.survey.layout)
  preview_svg = preview.draw(outcome.survey, options.repeats)
  {
    folder.make()
    folder.refuse_to_overwrite_inputs(options)
    folder.save(tile_svg, layout_text, preview_svg)
    io.write_stdout(opening + report.summary(start, outcome))
  } catch io.Error(e) {
    fail Failure.write_failed("{e}")
  }
}

// Returns the layout to repair, and what the report says about where it came from.
fn first_layout(options: Options, wanted: Design, edit rng: Rng) -> (Layout, Text) {
  file = options.from else return (scatter.toss(wanted, edit rng), "")
  source = io.read(file.path()) catch e { fail Failure.bad_input("{e}") }
  entries = layout_file.parse(source) catch InvalidLayout(e) {
    fail Failure.bad_input("{file.text()}: {e.message}")
  }

  (filled, account) = resume.fill_around(wanted, entries, edit rng) catch Verdict(pin) {
    fail Failure.bad_input("{file.text()}: {pin.describe()}")
  }

  (filled, report.opening(account))
}

// Where a run saves its three files. Runs take turns by its lock, which lasts until they've saved.
type OutputFolder { path: Path, lock: io.Lock? = none }

fn OutputFolder.layout_json(self) -> Path { "{@path}/layout.json" }

// Guards the layout that the folder has now, and changes nothing. The folder needn't exist yet.
fn OutputFolder.open(options: Options) -> OutputFolder {
  var folder = OutputFolder { path: options.folder.path() }
  match options.from {
    none => folder.refuse_if_pinned()
    // A run that goes on from the folder's own layout takes its turn before it reads that.
    // Otherwise it would undo whatever another run saved in the meantime.
    some(from) => if folder.is_own_layout(from.path()) { folder.take_turn() }
  }

  folder
}

// A layout that can't be read may have pins, so that failure stops the run too.
fn OutputFolder.refuse_if_pinned(self) {
  path = @layout_json()
  if io.stat(path)?.kind != :file { return }
  entries = layout_file.parse(io.read(path)) catch InvalidLayout(_) { return }
  if entries.any(entry => entry.pinned) {
    name = path.display()
    fail Failure.bad_input("{name} has pinned copies. To go on from it, add --from {name}")
  }
}

fn OutputFolder.is_own_layout(self, from: Path) -> Bool {
  is_there = io.exists(from) catch e { fail Failure.bad_input("{e}") }
  is_there and io.is_within(from, @layout_json())
}

// Waits for the lock, unless this run already has it.
fn OutputFolder.take_turn(edit self) {
  if @lock is none { @lock = io.lock("{@path}/") }
}

fn OutputFolder.make(self) { io.make_folders(@path) }

// The folder has to be made first, since a path such as out/new/.. leads nowhere until then.
fn OutputFolder.refuse_to_overwrite_inputs(self, options: Options) {
  @refuse_to_overwrite(options.design.path(), "design", ["tile.svg", "layout.json", "preview.svg"])
  if options.from is some(from) {
    @refuse_to_overwrite(from.path(), "layout", ["tile.svg", "preview.svg"])
  }
}

fn OutputFolder.refuse_to_overwrite(self, input: Path, role: Str, names: [Str]) {
  for name in names {
    if io.is_same_file("{@path}/{name}", input) {
      fail Failure.bad_input("{name} would overwrite the {role}")
    }
  }
}

fn OutputFolder.save(take self, tile_svg: Html, layout_text: Str, preview_svg: Html) {
  @take_turn()

  // A preview mustn't be left beside another run's tile or layout, wherever this one stops.
  io.save("{@path}/preview.svg", preview.unfinished().text())
  io.save("{@path}/tile.svg", tile_svg.text())
  io.save(@layout_json(), layout_text)
  io.save("{@path}/preview.svg", preview_svg.text())
}

fn main() -> u8 {
  options = cli.read<Options>("toss") catch e { return cli.report(e) }
  run(options) catch failure {
    return match failure {
      :bad_input(message) => io.report(2, "toss: {system.unquoted_line(message)}")
      :write_failed(message) => io.report(3, "toss: {system.unquoted_line(message)}")
    }
  }

  0
}
