// These tests run the real main on a simulated machine, and cover a plain toss and its options.
// main_layouts.tests, main_balance.tests and main_saving.tests use the same helpers for the rest.
import server/scenarios { CommandResult, read_file, run_command, write_file }

// The slab is larger than the tile, so it can't be placed.
pub const sample = """
  \{"tile": \{"width": 100, "height": 80, "repeat": "half-drop"}, "clearance": 2, "motifs": [
    \{"name": "dart", "quantity": 12, "rotations": [0, 90], "points": [[6, 0], [12, 18], [0, 18]]},
    \{"name": "slab", "quantity": 2, "points": [[0, 0], [120, 0], [120, 90], [0, 90]]}
  ]}
  """

pub fn with_tool(scene: fn()) {
  scenarios.run(main, autostart: false, files: [("design.json", sample)], scene)
}

// Returns a motif's JSON, which only has the optional fields that are given.
pub fn square(
  name: Str,
  quantity: Int,
  rotations: Str? = none,
  balanced: Str? = none,
  side: F64 = 10.0,
) -> Text {
  var fields = "\"name\": \"{name}\", \"quantity\": {quantity}"
  if rotations is some(list) { fields += ", \"rotations\": [{list}]" }
  if balanced is some(value) { fields += ", \"balanced\": {value}" }
  "\{{fields}, \"points\": [[0, 0], [{side}, 0], [{side}, {side}], [0, {side}]]}"
}

pub fn write_design(
  width: F64,
  height: F64,
  motifs: [Str],
  repeat: Str = "straight",
  clearance: F64 = 1.0,
) {
  design = """
    \{"tile": \{"width": {width}, "height": {height}, "repeat": "{repeat}"},
      "clearance": {clearance}, "motifs": [{motifs.join(", ")}]}
    """
  write_file("design.json", design)
}

pub fn write_layout(copies: [Str]) {
  write_file("mine.json", "\{\"copies\": [{copies.join(", ")}]}")
}

// The report, after its counts, on a print that was tossed with no flaws.
pub fn flawless(hole: Str, lane_length: Str, lane_width: Str = "1.4") -> Text {
  """
    Flaws             Tossed  Repaired
    Holes                  0         0
    Empty lanes            0         0
    Clumps of twins        0         0
    Stripes of twins       0         0
    Flaw score             0         0

    Kept 0 of 0 repairs tried.
    A hole is over {hole} mm across. A lane is {lane_width} mm wide and over {lane_length} mm long.

    No flaws remain.

    """
}

pub fn saved(path: Str) -> Text { read_file(path) else panic("{path} wasn't written") }

pub data Files { tile: Text, layout: Text, preview: Text }

pub fn files_in(folder: Str) -> Files {
  Files {
    tile: saved("{folder}/tile.svg"),
    layout: saved("{folder}/layout.json"),
    preview: saved("{folder}/preview.svg"),
  }
}

test "it writes the tile, and accounts for every motif" with scenarios {
  with_tool(() => {
    run = run_command("design.json out")
    expect run.exit_code == 0
    expect run.stdout.starts_with("""
      Motif  Requested  Placed  Unplaced
      dart          12      12         0
      slab           2       0         2

      """)
    expect saved("out/tile.svg").count("data-motif") == 12
    expect saved("out/preview.svg").count("<polygon") == 12
    expect saved("out/layout.json").count(`"motif": "dart"`) == 12
  })
}

test "it reports the score before and after the repairs, and the preview has the second"
    with scenarios {
  tries = each(0, 100)
  with_tool(() => {
    printed = run_command("design.json out --tries {tries}").stdout
    row = printed.lines().first_where(line => line.starts_with("Flaw score")) else panic("no score")
    [tossed, repaired] = row.words().filter_map(word => word.to_int()) else panic("not two scores")
    expect if tries == 0 { repaired == tossed } else { repaired < tossed }
    expect saved("out/preview.svg").contains("flaw score {repaired}<")
  })
}

test "it reports the limits, which motifs with no copy placed don't affect" with scenarios {
  rose = """
    \{"name": "rose", "quantity": 2,
      "points": [[24, 0], [56, 0], [80, 24], [80, 56], [56, 80], [24, 80], [0, 56], [0, 24]]}
    """
  never_placed: List<Text> = [rose, square("dot", 0, side: 1.0)]
  (others, rows) = each(
    (List<Text>(), ""),
    (never_placed, "rose           2       0         2\ndot            0       0         0\n"),
  )
  with_tool(() => {
    write_design(11.0, 11.0, others + [square("chip", 1)])
    stdout = """
      Motif  Requested  Placed  Unplaced
      {rows}chip           1       1         0

      {flawless("4.1", "23.9")}
      """
    expect run_command("design.json out") == CommandResult { exit_code: 0, stdout }
  })
}

test "a wide clearance widens the limit for lanes, and isn't marked as one" with scenarios {
  with_tool(() => {
    write_design(20.0, 20.0, [square("chip", 1)], clearance: 10.0)
    stdout = """
      Motif  Requested  Placed  Unplaced
      chip           1       1         0

      {flawless("16.7", "44.9", lane_width: "11")}
      """
    expect run_command("design.json out") == CommandResult { exit_code: 0, stdout }
  })
}

test "the seed decides the toss" with scenarios {
  with_tool(() => {
    for rest in ["a --seed 5", "b --seed 5", "c --seed 6"] {
      expect run_command("design.json {rest} --tries 200").exit_code == 0
    }

    expect saved("a/tile.svg") == saved("b/tile.svg")
    expect saved("a/preview.svg") == saved("b/preview.svg")
    expect saved("a/tile.svg") != saved("c/tile.svg")

    // A run replaces the files that are in its folder.
    expect run_command("design.json a --seed 6 --tries 200").exit_code == 0
    expect files_in("a") == files_in("c")
  })
}

test "the preview shows as many tiles as were asked for, or else four" with scenarios {
  (option, size) = each(("--repeats 1", "100 80"), ("--repeats 7", "700 560"), ("", "400 320"))
  with_tool(() => {
    expect run_command("design.json out --tries 0 {option}").exit_code == 0
    expect saved("out/preview.svg").contains("viewBox='0 0 {size}'")
  })
}

test "an option that's out of range is refused" with scenarios {
  option = each("--repeats 0", "--repeats 1001", "--tries -1")
  with_tool(() => {
    expect run_command("design.json out {option}").exit_code == 2
    expect read_file("out/tile.svg") is none
  })
}

test "bad input exits with 2, and a failed write with 3" with scenarios {
  with_tool(() => {
    expect run_command("x out")
      == CommandResult { exit_code: 2, stderr: "toss: \"x\": no such file or folder\n" }
    write_file("twice.json", sample.replace("slab", "dart"))
    expect run_command("twice.json out")
      == CommandResult { exit_code: 2, stderr: "toss: twice.json: two motifs are named dart\n" }
    expect read_file("out/tile.svg") is none
    expect run_command("design.json twice.json").exit_code == 3
    write_layout([])
    expect run_command("design.json twice.json --from mine.json").exit_code == 3
    expect run_command("design.json out --from out/layout.json").exit_code == 2
  })
}

test "a design with nothing that fits gives a blank tile" with scenarios {
  with_tool(() => {
    write_file("design.json", sample.replace(`"clearance": 2`, `"clearance": 10000`))
    run = run_command("design.json out")
    expect run.exit_code == 0 and run.stdout.contains("dart          12       0        12")
    expect not saved("out/tile.svg").contains("<polygon")
  })
}

test "a motif that dwarfs the tile is left unplaced, without a long search" with scenarios {
  shape = each(
    `"points": [[0, 0], [9000, 0], [9000, 9000], [0, 9000]]`,
    `"points": [[0, 0], [9000, 0], [9000, 1], [0, 1]], "rotations": [20]`,
  )
  with_tool(() => {
    giant = "\{\"name\": \"giant\", \"quantity\": 1, {shape}}"
    write_design(10.0, 10.0, [giant, square("dot", 2, side: 1.0)])
    run = run_command("design.json out")
    expect run.exit_code == 0 and run.stdout.starts_with("""
      Motif  Requested  Placed  Unplaced
      giant          1       0         1
      dot            2       2         0

      """)
  })
}

test "a clearance that dwarfs the tile gives a preview of the usual size" with scenarios {
  with_tool(() => {
    write_design(1.0, 1.0, [square("chip", 1, "0, 180")], clearance: 10_000.0)
    run = run_command("design.json out --tries 10")
    expect run.exit_code == 0 and run.stdout.contains("A lane is 11000 mm wide")
    expect saved("out/preview.svg").count("<use") < 1000
  })
}

test "a stem that's drawn as three points in a line may be turned" with scenarios {
  stem = `{"name": "stem", "quantity": 5, "rotations": [25], "points": [[0, 0], [3.333, 10], [6.667, 20]]}`
  with_tool(() => {
    write_design(100.0, 100.0, [stem])
    run = run_command("design.json out --tries 10")
    expect run.exit_code == 0 and run.stdout.contains("stem           5       5         0")
  })
}
