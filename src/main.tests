// These tests run the real main on a simulated machine.
import server/scenarios {
  CommandResult, check_concurrent, main_host, read_file, run_command, write_file,
}

// The slab is larger than the tile, so it can't be placed.
const sample = """
  \{"tile": \{"width": 100, "height": 80, "repeat": "half-drop"}, "clearance": 2, "motifs": [
    \{"name": "dart", "quantity": 12, "rotations": [0, 90], "points": [[6, 0], [12, 18], [0, 18]]},
    \{"name": "slab", "quantity": 2, "points": [[0, 0], [120, 0], [120, 90], [0, 90]]}
  ]}
  """

fn with_tool(scene: fn()) {
  scenarios.run(main, autostart: false, files: [("design.json", sample)], scene)
}

// Returns a motif's JSON, which only has the optional fields that are given.
fn square(
  name: Str,
  quantity: Int,
  rotations: Str? = none,
  balanced: Str? = none,
  side: F64 = 10.0,
) -> Text {
  var fields = "\"name\": \"{name}\", \"quantity\": {quantity}"
  if rotations is some(list) { fields += ", \"rotations\": [{list}]" }
  if balanced is some(value) { fields += ", \"balanced\": {value}" }
  "\{{fields}, \"points\": [[0, 0], [{side}, 0], [{side}, {side}], [0, {side}]]}"
}

fn write_design(
  width: F64,
  height: F64,
  motifs: [Str],
  repeat: Str = "straight",
  clearance: F64 = 1.0,
) {
  design = """
    \{"tile": \{"width": {width}, "height": {height}, "repeat": "{repeat}"},
      "clearance": {clearance}, "motifs": [{motifs.join(", ")}]}
    """
  write_file("design.json", design)
}

fn write_layout(copies: [Str]) {
  write_file("mine.json", "\{\"copies\": [{copies.join(", ")}]}")
}

// The report, after its counts, on a print that was tossed with no flaws.
fn flawless(hole: Str, lane_length: Str) -> Text {
  """
    Flaws             Tossed  Repaired
    Holes                  0         0
    Empty lanes            0         0
    Clumps of twins        0         0
    Stripes of twins       0         0
    Flaw score             0         0

    Kept 0 of 0 repairs tried.
    A hole is over {hole} mm across. A lane is 1.4 mm wide and over {lane_length} mm long.

    No flaws remain.

    """
}

fn saved(path: Str) -> Text { read_file(path) else panic("{path} wasn't written") }

const outputs: List<Text> = ["tile.svg", "layout.json", "preview.svg"]

data Files { tile: Text, layout: Text, preview: Text }

fn files_in(folder: Str) -> Files {
  Files {
    tile: saved("{folder}/tile.svg"),
    layout: saved("{folder}/layout.json"),
    preview: saved("{folder}/preview.svg"),
  }
}

test "it writes the tile, and accounts for every motif" with scenarios {
  with_tool(() => {
    run = run_command("design.json out")
    expect run.exit_code == 0
    expect run.stdout.starts_with("""
      Motif  Requested  Placed  Unplaced
      dart          12      12         0
      slab           2       0         2

      """)
    expect saved("out/tile.svg").count("data-motif") == 12
    expect saved("out/preview.svg").count("<polygon") == 12
    expect saved("out/layout.json").count(`"motif": "dart"`) == 12
  })
}

test "it reports the score before and after the repairs, and the preview has the second"
    with scenarios {
  tries = each(0, 100)
  with_tool(() => {
    printed = run_command("design.json out --tries {tries}").stdout
    row = printed.lines().first_where(line => line.starts_with("Flaw score")) else panic("no score")
    [tossed, repaired] = row.words().filter_map(word => word.to_int()) else panic("not two scores")
    expect if tries == 0 { repaired == tossed } else { repaired < tossed }
    expect saved("out/preview.svg").contains("flaw score {repaired}<")
  })
}

test "the preview shows as many tiles as were asked for, or else four" with scenarios {
  (option, size) = each(("--repeats 1", "100 80"), ("--repeats 7", "700 560"), ("", "400 320"))
  with_tool(() => {
    expect run_command("design.json out --tries 0 {option}").exit_code == 0
    expect saved("out/preview.svg").contains("viewBox='0 0 {size}'")
  })
}

test "an option that's out of range is refused" with scenarios {
  option = each("--repeats 0", "--repeats 1001", "--tries -1")
  with_tool(() => {
    expect run_command("design.json out {option}").exit_code == 2
    expect read_file("out/tile.svg") is none
  })
}

test "a design with nothing that fits gives a blank tile" with scenarios {
  with_tool(() => {
    write_file("design.json", sample.replace(`"clearance": 2`, `"clearance": 10000`))
    run = run_command("design.json out")
    expect run.exit_code == 0 and run.stdout.contains("dart          12       0        12")
    expect not saved("out/tile.svg").contains("<polygon")
  })
}

test "a clearance that dwarfs the tile gives a preview of the usual size" with scenarios {
  with_tool(() => {
    write_design(1.0, 1.0, [square("chip", 1, "0, 180")], clearance: 10_000.0)
    run = run_command("design.json out --tries 10")
    expect run.exit_code == 0 and run.stdout.contains("A lane is 11000 mm wide")
    expect saved("out/preview.svg").count("<use") < 1000
  })
}

test "it reports the limits, which motifs with no copy placed don't affect" with scenarios {
  rose = """
    \{"name": "rose", "quantity": 2,
      "points": [[24, 0], [56, 0], [80, 24], [80, 56], [56, 80], [24, 80], [0, 56], [0, 24]]}
    """
  never_placed: List<Text> = [rose, square("dot", 0, side: 1.0)]
  (others, rows) = each(
    (List<Text>(), ""),
    (never_placed, "rose           2       0         2\ndot            0       0         0\n"),
  )
  with_tool(() => {
    write_design(11.0, 11.0, others + [square("chip", 1)])
    stdout = """
      Motif  Requested  Placed  Unplaced
      {rows}chip           1       1         0

      {flawless("4.1", "23.9")}
      """
    expect run_command("design.json out") == CommandResult { exit_code: 0, stdout }
  })
}

test "the seed decides the toss" with scenarios {
  with_tool(() => {
    for rest in ["a --seed 5", "b --seed 5", "c --seed 6"] {
      expect run_command("design.json {rest} --tries 200").exit_code == 0
    }

    expect saved("a/tile.svg") == saved("b/tile.svg")
    expect saved("a/preview.svg") == saved("b/preview.svg")
    expect saved("a/tile.svg") != saved("c/tile.svg")

    // A run replaces the files that are in its folder.
    expect run_command("design.json a --seed 6 --tries 200").exit_code == 0
    expect files_in("a") == files_in("c")
  })
}

test "bad input exits with 2, and a failed write with 3" with scenarios {
  with_tool(() => {
    expect run_command("x out")
      == CommandResult { exit_code: 2, stderr: "toss: \"x\": no such file or folder\n" }
    write_file("twice.json", sample.replace("slab", "dart"))
    expect run_command("twice.json out")
      == CommandResult { exit_code: 2, stderr: "toss: twice.json: two motifs are named dart\n" }
    expect read_file("out/tile.svg") is none
    expect run_command("design.json twice.json").exit_code == 3
    write_layout([])
    expect run_command("design.json twice.json --from mine.json").exit_code == 3
    expect run_command("design.json out --from out/layout.json").exit_code == 2
  })
}

test "the design is never overwritten" with scenarios {
  name = each(outputs)
  with_tool(() => {
    write_file(name, sample)
    expect run_command("{name} .")
      == CommandResult { exit_code: 2, stderr: "toss: {name} would overwrite the design\n" }
    expect saved(name) == sample
    expect outputs.all(other => other == name or read_file(other) is none)
  })
}

test "a stem that's drawn as three points in a line may be turned" with scenarios {
  stem = `{"name": "stem", "quantity": 5, "rotations": [25], "points": [[0, 0], [3.333, 10], [6.667, 20]]}`
  with_tool(() => {
    write_design(100.0, 100.0, [stem])
    run = run_command("design.json out --tries 10")
    expect run.exit_code == 0 and run.stdout.contains("stem           5       5         0")
  })
}

test "a motif that dwarfs the tile is left unplaced, without a long search" with scenarios {
  shape = each(
    `"points": [[0, 0], [9000, 0], [9000, 9000], [0, 9000]]`,
    `"points": [[0, 0], [9000, 0], [9000, 1], [0, 1]], "rotations": [20]`,
  )
  with_tool(() => {
    giant = "\{\"name\": \"giant\", \"quantity\": 1, {shape}}"
    write_design(10.0, 10.0, [giant, square("dot", 2, side: 1.0)])
    run = run_command("design.json out")
    expect run.exit_code == 0 and run.stdout.starts_with("""
      Motif  Requested  Placed  Unplaced
      giant          1       0         1
      dot            2       2         0

      """)
  })
}

test "a disk that fills up doesn't leave a new tile beside the old preview" with scenarios {
  with_tool(() => {
    expect run_command("design.json out --tries 0").exit_code == 0
    (old_tile, old_preview) = (saved("out/tile.svg"), saved("out/preview.svg"))

    // There's room for a tile, but not for this preview.
    main_host().edit_disk(disk => { disk.free_bytes = 10_000 })
    expect run_command("design.json out --tries 0 --seed 2 --repeats 30").exit_code == 3
    expect saved("out/tile.svg") == old_tile or saved("out/preview.svg") != old_preview
  })
}

// Writes a layout of the sample design.
fn write_pinned_dart() {
  write_layout([`{"motif": "dart", "x": 50, "y": 40, "pinned": true}`])
}

fn save_pinned_print(folder: Str) {
  write_pinned_dart()
  expect run_command("design.json {folder} --from mine.json --tries 0").exit_code == 0
}

// Runs into out/ while anything may fail. That starts with the same files as old/, and new/ has
// what the run saves if nothing fails.
fn expect_old_or_new_after_faults(options: Str) {
  run = simulate(() => run_command("design.json out {options}"))
  (before, after, left) = (files_in("old"), files_in("new"), files_in("out"))
  expect before.layout != after.layout
  expect left.tile == before.tile or left.tile == after.tile
  expect left.layout == before.layout or left.layout == after.layout
  expect left == before or left == after or not left.preview.contains("<polygon")
  expect left == after or run.exit_code != 0
  expect left == before or run.exit_code != 2
}

test "whatever fails, a preview that shows any motif is of the tile and layout beside it"
    with scenarios {
  with_tool(() => {
    for rest in ["old --seed 1", "out --seed 1", "new --seed 2"] {
      expect run_command("design.json {rest} --tries 0").exit_code == 0
    }

    expect_old_or_new_after_faults("--seed 2 --tries 0")
  })
}

test "two runs into one folder leave the files of one of them" with scenarios {
  with_tool(() => {
    check_concurrent("design.json out --seed 1 --tries 0", "design.json out --seed 2 --tries 0")
  })
}

test "it reports what became of a layout, and can go on from the one that it saves" with scenarios {
  with_tool(() => {
    write_design(22.0, 22.0, [square("chip", 4, "0, 180")])
    write_layout([
      `{"motif": "chip", "x": 6, "y": 5}`,
      `{"motif": "chip", "x": 5, "y": 5, "rotation": 0, "pinned": true}`,
      `{"motif": "fern", "x": 16, "y": 5}`,
      `{"motif": "chip", "x": 16, "y": 5, "rotation": 90}`,
      `{"motif": "chip", "x": 16, "y": 5, "rotation": -180}`,
      `{"motif": "chip", "x": 5, "y": -6}`,
      `{"motif": "chip", "x": 38, "y": 16, "rotation": 180}`,
      `{"motif": "chip", "x": 5, "y": 5}`,
    ])
    rest = """
      Motif  Requested  Placed  Unplaced
      chip           4       4         0

      {flawless("4.1", "23.9")}
      """
    stdout = """
      From the layout: 1 pinned, 3 loose, 4 set aside.
      Copy 1 (chip): no room
      Copy 3 (fern): not in the design
      Copy 4 (chip): rotation not allowed
      Copy 8 (chip): over the quantity

      {rest}
      """
    expect run_command("design.json out --from mine.json") == CommandResult { exit_code: 0, stdout }
    first = files_in("out")
    expect first.layout == """
      \{"copies": [
        \{"motif": "chip", "x": 5, "y": 5, "rotation": 0, "pinned": true},
        \{"motif": "chip", "x": 16, "y": 5, "rotation": 180, "pinned": false},
        \{"motif": "chip", "x": 5, "y": 16, "rotation": 0, "pinned": false},
        \{"motif": "chip", "x": 16, "y": 16, "rotation": 180, "pinned": false}
      ]}

      """
    expect run_command("design.json out --from out/layout.json --tries 0") == CommandResult {
      exit_code: 0,
      stdout: "From the layout: 1 pinned, 3 loose, 0 set aside.\n\n{rest}",
    }

    expect files_in("out") == first
  })
}

// The tile has room for one of these, and the slab is slightly larger.
const chip_and_slab: List<Text> = [square("chip", 1, side: 9.9), square("slab", 1)]

test "a loose copy gives way to a larger motif" with scenarios {
  with_tool(() => {
    write_design(11.0, 11.0, chip_and_slab)
    write_layout([`{"motif": "chip", "x": 5, "y": 5}`])
    stdout = """
      From the layout: 0 pinned, 0 loose, 1 set aside.
      Copy 1 (chip): no room

      Motif  Requested  Placed  Unplaced
      chip           1       0         1
      slab           1       1         0

      {flawless("4.1", "23.9")}
      """
    expect run_command("design.json out --from mine.json") == CommandResult { exit_code: 0, stdout }
  })
}

test "a pinned copy keeps its room from a larger motif" with scenarios {
  with_tool(() => {
    write_design(11.0, 11.0, chip_and_slab)
    write_layout([`{"motif": "chip", "x": 5, "y": 5, "pinned": true}`])
    stdout = """
      From the layout: 1 pinned, 0 loose, 0 set aside.

      Motif  Requested  Placed  Unplaced
      chip           1       1         0
      slab           1       0         1

      {flawless("4.2", "24")}
      """
    expect run_command("design.json out --from mine.json") == CommandResult { exit_code: 0, stdout }
  })
}

test "a tile that's all pinned is checked, and left as it is" with scenarios {
  with_tool(() => {
    write_design(40.0, 20.0, [square("chip", 2, "0, 180")])
    write_layout([
      `{"motif": "chip", "x": 10, "y": 10, "rotation": 0, "pinned": true}`,
      `{"motif": "chip", "x": 22, "y": 10, "rotation": 180, "pinned": true}`,
    ])
    stdout = """
      From the layout: 2 pinned, 0 loose, 0 set aside.

      Motif  Requested  Placed  Unplaced
      chip           2       2         0

      Flaws             Tossed  Repaired
      Holes                  1         1
      Empty lanes            2         2
      Clumps of twins        1         1
      Stripes of twins       0         0
      Flaw score          1112      1112

      Kept 0 of 50 repairs tried.
      A hole is over 16.7 mm across. A lane is 5.6 mm wide and over 59.3 mm long.

      Remaining flaws, by score:
         804  endless lane, vertical, from (0, 0)
         252  endless lane, horizontal, from (0, 0)
          43  clump of 2 × chip, one at (10, 10)
          13  hole 18.9 mm across at (35, 0)

      """
    expect run_command("design.json out --from mine.json --tries 50")
      == CommandResult { exit_code: 0, stdout }
  })
}

test "a position is a copy's center of area, about which it's turned clockwise" with scenarios {
  sail =
    `{"name": "sail", "quantity": 1, "points": [[0, 0], [30, 0], [0, 30]], "rotations": [0, 90]}`
  with_tool(() => {
    write_design(100.0, 100.0, [sail, square("dot", 2, side: 2.0)])
    write_layout([
      `{"motif": "sail", "x": 50, "y": 50, "rotation": 90, "pinned": true}`,
      `{"motif": "dot", "x": 62, "y": 55, "pinned": true}`,
      `{"motif": "dot", "x": 42, "y": 62, "pinned": true}`,
    ])
    expect run_command("design.json out --from mine.json --tries 200").exit_code == 0
    expect saved("out/tile.svg").contains("points='60,40 60,70 30,40'")
  })
}

test "a layout that's refused exits with 2, and changes no file" with scenarios {
  (second, name, message) = each(
    (
      `{"motif": "chip", "x": 32.001, "y": 30, "pinned": true}`,
      "mine.json",
      "Copy 2 (chip): no room",
    ),
    (`{"motif": "chip", "x": 5, "y": 5, "pined": true}`, "mine.json", "pined"),
    (`{"motif": "chip"`, "mine.json", "toss: mine.json: "),
    ("", "missing.json", "no such file or folder"),
  )
  with_tool(() => {
    write_design(40.0, 40.0, [square("chip", 2, "0, 180")], "half-drop")
    write_layout([`{"motif": "chip", "x": 3, "y": 10, "pinned": true}`, second])
    expect run_command("design.json out --tries 0").exit_code == 0
    before = files_in("out")
    run = run_command("design.json out --from {name}")
    expect run.exit_code == 2 and run.stdout == "" and run.stderr.contains(message)
    expect files_in("out") == before
  })
}

test "a picture never overwrites the layout that the run starts from" with scenarios {
  name = each("tile.svg", "preview.svg")
  with_tool(() => {
    write_file(name, `{"copies": []}`)
    expect run_command("design.json . --from {name} --tries 0")
      == CommandResult { exit_code: 2, stderr: "toss: {name} would overwrite the layout\n" }
    expect saved(name) == `{"copies": []}`
  })
}

test "a run that goes on from the folder's layout doesn't undo another run's pin" with scenarios {
  with_tool(() => {
    expect run_command("design.json out --tries 0").exit_code == 0
    write_pinned_dart()
    check_concurrent(
      "design.json out --from out/layout.json --tries 0",
      "design.json out --from mine.json --tries 0",
    )
  })
}

test "whatever fails, a run leaves the layout that it goes on from whole, old or new"
    with scenarios {
  with_tool(() => {
    save_pinned_print("old")
    save_pinned_print("out")
    expect run_command("design.json new --from old/layout.json --tries 20").exit_code == 0
    expect_old_or_new_after_faults("--from out/layout.json --tries 20")
  })
}

test "a balanced motif's rotations are counted under the table" with scenarios {
  with_tool(() => {
    write_design(22.2, 11.0, [square("chip", 2, "0, 180", balanced: "true")])
    stdout = """
      Motif  Requested  Placed  Unplaced
      chip           2       2         0
      Rotations of chip: 1 at 0, 1 at 180

      {flawless("4.2", "24.1")}
      """
    expect run_command("design.json out") == CommandResult { exit_code: 0, stdout }
  })
}

test "a design is refused if `balanced` isn't true or false" with scenarios {
  with_tool(() => {
    write_design(22.2, 11.0, [square("chip", 2, "0, 180", balanced: `"yes"`)])
    run = run_command("design.json out")
    expect run.exit_code == 2 and run.stderr.contains("balanced")
    expect read_file("out/tile.svg") is none
  })
}

test "a saved print is balanced by turning copies, and then stays as it is" with scenarios {
  with_tool(() => {
    write_design(22.0, 22.0, [square("chip", 4, "0, 180", balanced: "true")])
    write_layout([
      `{"motif": "chip", "x": 5, "y": 5, "rotation": 0}`,
      `{"motif": "chip", "x": 16, "y": 5, "rotation": 0}`,
      `{"motif": "chip", "x": 5, "y": 16, "rotation": 0}`,
      `{"motif": "chip", "x": 16, "y": 16, "rotation": 0}`,
    ])
    rest = """
      Motif  Requested  Placed  Unplaced
      chip           4       4         0
      Rotations of chip: 2 at 0, 2 at 180

      {flawless("4.1", "23.9")}
      """
    stdout = """
      From the layout: 0 pinned, 4 loose, 0 set aside.
      Copy 2 (chip): turned to 180
      Copy 3 (chip): turned to 180

      {rest}
      """
    expect run_command("design.json out --from mine.json") == CommandResult { exit_code: 0, stdout }
    first = files_in("out")
    expect first.layout == """
      \{"copies": [
        \{"motif": "chip", "x": 5, "y": 5, "rotation": 0, "pinned": false},
        \{"motif": "chip", "x": 16, "y": 5, "rotation": 180, "pinned": false},
        \{"motif": "chip", "x": 5, "y": 16, "rotation": 180, "pinned": false},
        \{"motif": "chip", "x": 16, "y": 16, "rotation": 0, "pinned": false}
      ]}

      """
    expect run_command("design.json out --from out/layout.json --tries 0") == CommandResult {
      exit_code: 0,
      stdout: "From the layout: 0 pinned, 4 loose, 0 set aside.\n\n{rest}",
    }

    expect files_in("out") == first
  })
}

test "turned copies are listed among those that were set aside, in file order" with scenarios {
  with_tool(() => {
    write_design(22.0, 22.0, [square("chip", 4, "90, 0, 180, -180", balanced: "true")])
    write_layout([
      `{"motif": "chip", "x": 5, "y": 5, "rotation": 180}`,
      `{"motif": "chip", "x": 16, "y": 5, "rotation": -180}`,
      `{"motif": "chip", "x": 5, "y": 16, "rotation": 180}`,
      `{"motif": "chip", "x": 16, "y": 16, "rotation": 270}`,
      `{"motif": "chip", "x": 16, "y": 16, "rotation": 90}`,
      `{"motif": "chip", "x": 5, "y": 5, "rotation": 180}`,
    ])
    stdout = """
      From the layout: 0 pinned, 4 loose, 2 set aside.
      Copy 3 (chip): turned to 90
      Copy 4 (chip): rotation not allowed
      Copy 5 (chip): turned to 0
      Copy 6 (chip): over the quantity

      Motif  Requested  Placed  Unplaced
      chip           4       4         0
      Rotations of chip: 1 at 90, 1 at 0, 2 at 180

      {flawless("4.1", "23.9")}
      """
    expect run_command("design.json out --from mine.json") == CommandResult { exit_code: 0, stdout }
    expect not saved("out/layout.json").contains("-180")
  })
}

test "a copy that a layout lacks is tossed in at the rotation that's left" with scenarios {
  with_tool(() => {
    write_design(22.2, 11.0, [square("chip", 2, "180, 270", balanced: "true")])
    write_layout([`{"motif": "chip", "x": 5, "y": 5, "rotation": 270}`])
    stdout = """
      From the layout: 0 pinned, 1 loose, 0 set aside.

      Motif  Requested  Placed  Unplaced
      chip           2       2         0
      Rotations of chip: 1 at 180, 1 at 270

      {flawless("4.2", "24.1")}
      """
    expect run_command("design.json out --from mine.json") == CommandResult { exit_code: 0, stdout }
  })
}

test "only balanced motifs are turned and have a line, in the design's order" with scenarios {
  motifs = [
    square("slab", 2, "0, 180", balanced: "false"),
    square("fern", 0, "0, 22.5", balanced: "true"),
    square("chip", 2, "0, 90, 180, 270", balanced: "true"),
  ]
  with_tool(() => {
    write_design(22.0, 22.0, motifs)
    write_layout([
      `{"motif": "chip", "x": 5, "y": 5, "rotation": 180}`,
      `{"motif": "slab", "x": 16, "y": 5, "rotation": 180}`,
      `{"motif": "slab", "x": 5, "y": 16, "rotation": 180}`,
      `{"motif": "chip", "x": 16, "y": 16, "rotation": 180}`,
    ])
    stdout = """
      From the layout: 0 pinned, 4 loose, 0 set aside.
      Copy 4 (chip): turned to 0

      Motif  Requested  Placed  Unplaced
      slab           2       2         0
      fern           0       0         0
      chip           2       2         0
      Rotations of fern: 0 at 0, 0 at 22.5
      Rotations of chip: 1 at 0, 0 at 90, 1 at 180, 0 at 270

      {flawless("4.1", "23.9")}
      """
    expect run_command("design.json out --from mine.json") == CommandResult { exit_code: 0, stdout }
  })
}

test "a pin is never turned, so one whose rotation is full refuses the run" with scenarios {
  (quantity, reason) = each((2, "rotation is full"), (1, "over the quantity"))
  with_tool(() => {
    write_design(22.0, 22.0, [square("chip", quantity, "0, 180", balanced: "true")])
    expect run_command("design.json out --tries 0").exit_code == 0
    before = files_in("out")
    write_layout([
      `{"motif": "chip", "x": 5, "y": 5, "rotation": 180, "pinned": true}`,
      `{"motif": "chip", "x": 16, "y": 16, "rotation": -180, "pinned": true}`,
    ])
    expect run_command("design.json out --from mine.json")
      == CommandResult { exit_code: 2, stderr: "toss: mine.json: Copy 2 (chip): {reason}\n" }
    expect files_in("out") == before
  })
}

test "a run without --from is refused if its folder has pins, and says how to go on"
    with scenarios {
  with_tool(() => {
    write_design(22.0, 22.0, [square("chip", 4, "0", balanced: "false")])
    pinned = """
      \{"copies": [
        \{"motif": "chip", "x": 5, "y": 5, "rotation": 0, "pinned": false},
        \{"motif": "chip", "x": 16, "y": 5, "rotation": 0, "pinned": true},
        \{"motif": "chip", "x": 5, "y": 16, "rotation": 0, "pinned": false},
        \{"motif": "chip", "x": 16, "y": 16, "rotation": 0, "pinned": false}
      ]}
      """
    write_file("out/layout.json", pinned)
    expect run_command("design.json out --seed 2") == CommandResult {
      exit_code: 2,
      stderr: "toss: out/layout.json has pinned copies. To go on from it, add --from out/layout.json\n",
    }

    expect saved("out/layout.json") == pinned
    expect read_file("out/tile.svg") is none and read_file("out/preview.svg") is none
    stdout = """
      From the layout: 1 pinned, 3 loose, 0 set aside.

      Motif  Requested  Placed  Unplaced
      chip           4       4         0

      {flawless("4.1", "23.9")}
      """
    expect run_command("design.json out --from out/layout.json")
      == CommandResult { exit_code: 0, stdout }
  })
}

// A pin counts whether or not it suits this design.
test "a run without --from keeps any valid layout that has a pin, and replaces any other file" (
  seed: u32,
) with scenarios {
  var rng = random.new(seed), copies = List<Text>(), has_pin = false
  for _ in 0..rng.between(0, 4) {
    (field, is_pinned) =
      [("", false), (`, "pinned": false`, false), (`, "pinned": true`, true)][rng.below(3)]
    name = ["chip", "fern", "pinned"][rng.below(3)]
    copies.push("\{\"motif\": \"{name}\", \"x\": {rng.between(-20, 20)}, \"y\": 5{field}}")
    has_pin = has_pin or is_pinned
  }

  whole = "\{\"copies\": [{copies.join(", ")}]}"
  is_valid = rng.chance(0.7)
  text: Text = if is_valid { whole } else { whole[..rng.below(whole.size)] }
  with_tool(() => {
    write_design(11.0, 11.0, [square("chip", 1)])
    write_file("out/layout.json", text)
    run = run_command("design.json out")
    if is_valid and has_pin {
      expect run.exit_code == 2 and saved("out/layout.json") == text
    } else {
      expect run.exit_code == 0 and run_command("design.json new").exit_code == 0
      expect files_in("out") == files_in("new")
    }
  })
}

test "whatever fails, a run without --from changes no file beside a pin" with scenarios {
  with_tool(() => {
    save_pinned_print("out")
    before = files_in("out")
    run = simulate(() => run_command("design.json out --tries 0"))
    expect run.exit_code != 0 and files_in("out") == before
  })
}

test "a layout.json that can't be read may have pins, so a run without --from changes no file"
    with scenarios {
  with_tool(() => {
    save_pinned_print("out")
    before = files_in("out")
    main_host().edit_disk(disk => { disk.denied = ["out/layout.json"] })
    expect run_command("design.json out --tries 0").exit_code == 3
    main_host().edit_disk(disk => { disk.denied = [] })
    expect files_in("out") == before
  })
}

test "a run without --from doesn't drop the pins that another run is going on from" with scenarios {
  with_tool(() => {
    save_pinned_print("out")
    check_concurrent(
      "design.json out --from out/layout.json --tries 20",
      "design.json out --tries 0",
    )
    expect saved("out/layout.json").contains(`"pinned": true`)
  })
}

test "a run with --from replaces the folder's pins with its own layout's" with scenarios {
  with_tool(() => {
    save_pinned_print("out")
    write_layout([])
    expect run_command("design.json out --from mine.json --tries 0").exit_code == 0
    expect not saved("out/layout.json").contains(`"pinned": true`)
  })
}

test "the copies that are turned in a half-drop are the last, by distance across the seams"
    with scenarios {
  with_tool(() => {
    write_design(22.0, 22.0, [square("chip", 4, "0, 180", balanced: "true")], "half-drop")
    write_layout([
      `{"motif": "chip", "x": 5, "y": 5}`,
      `{"motif": "chip", "x": 5, "y": 16}`,
      `{"motif": "chip", "x": 16, "y": 10.5}`,
      `{"motif": "chip", "x": 16, "y": 21.5}`,
    ])
    stdout = """
      From the layout: 0 pinned, 4 loose, 0 set aside.
      Copy 2 (chip): turned to 180
      Copy 4 (chip): turned to 180

      Motif  Requested  Placed  Unplaced
      chip           4       4         0
      Rotations of chip: 2 at 0, 2 at 180

      {flawless("4.1", "23.9")}
      """
    expect run_command("design.json out --from mine.json --tries 0")
      == CommandResult { exit_code: 0, stdout }
  })
}

test "a pin doesn't count in how far apart the loose copies are" with scenarios {
  with_tool(() => {
    write_design(22.0, 22.0, [square("chip", 4, "0, 90, 180, 270", balanced: "true")])
    write_layout([
      `{"motif": "chip", "x": 5, "y": 5}`,
      `{"motif": "chip", "x": 16, "y": 5, "pinned": true}`,
      `{"motif": "chip", "x": 5, "y": 16}`,
      `{"motif": "chip", "x": 16, "y": 16}`,
    ])
    stdout = """
      From the layout: 1 pinned, 3 loose, 0 set aside.
      Copy 1 (chip): turned to 90
      Copy 3 (chip): turned to 270
      Copy 4 (chip): turned to 180

      Motif  Requested  Placed  Unplaced
      chip           4       4         0
      Rotations of chip: 1 at 0, 1 at 90, 1 at 180, 1 at 270

      {flawless("4.1", "23.9")}
      """
    expect run_command("design.json out --from mine.json --tries 0")
      == CommandResult { exit_code: 0, stdout }
  })
}

test "squares that are exactly the clearance apart stay however they're turned, and no closer"
    with scenarios {
  (x, exit_code, stderr) =
    each(("31.75", 0, ""), ("31.749", 2, "toss: mine.json: Copy 3 (chip): no room\n"))
  with_tool(() => {
    write_design(50.8, 12.7, [square("chip", 4, "0, 90, 180, 270", side: 9.525)], clearance: 3.175)
    write_layout([
      `{"motif": "chip", "x": 6.35, "y": 6.35, "rotation": 0, "pinned": true}`,
      `{"motif": "chip", "x": 19.05, "y": 6.35, "rotation": 90, "pinned": true}`,
      "\{\"motif\": \"chip\", \"x\": {x}, \"y\": 6.35, \"rotation\": 180, \"pinned\": true}",
      `{"motif": "chip", "x": 44.45, "y": 6.35, "rotation": 270, "pinned": true}`,
    ])
    run = run_command("design.json out --from mine.json --tries 0")
    expect run.exit_code == exit_code and run.stderr == stderr
  })
}
