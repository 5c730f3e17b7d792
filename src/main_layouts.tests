// How the command goes on from a layout, and what it reports of that.
import server/scenarios { CommandResult, run_command }
import ./main { files_in, flawless, saved, square, with_tool, write_design, write_layout }

test "it reports what became of a layout, and can go on from the one that it saves" with scenarios {
  with_tool(() => {
    write_design(22.0, 22.0, [square("chip", 4, "0, 180")])
    write_layout([
      `{"motif": "chip", "x": 6, "y": 5}`,
      `{"motif": "chip", "x": 5, "y": 5, "rotation": 0, "pinned": true}`,
      `{"motif": "fern", "x": 16, "y": 5}`,
      `{"motif": "chip", "x": 16, "y": 5, "rotation": 90}`,
      `{"motif": "chip", "x": 16, "y": 5, "rotation": -180}`,
      `{"motif": "chip", "x": 5, "y": -6}`,
      `{"motif": "chip", "x": 38, "y": 16, "rotation": 180}`,
      `{"motif": "chip", "x": 5, "y": 5}`,
    ])
    rest = """
      Motif  Requested  Placed  Unplaced
      chip           4       4         0

      {flawless("4.1", "23.9")}
      """
    stdout = """
      From the layout: 1 pinned, 3 loose, 4 set aside.
      Copy 1 (chip): no room
      Copy 3 (fern): not in the design
      Copy 4 (chip): rotation not allowed
      Copy 8 (chip): over the quantity

      {rest}
      """
    expect run_command("design.json out --from mine.json") == CommandResult { exit_code: 0, stdout }
    first = files_in("out")
    expect first.layout == """
      \{"copies": [
        \{"motif": "chip", "x": 5, "y": 5, "rotation": 0, "pinned": true},
        \{"motif": "chip", "x": 16, "y": 5, "rotation": 180, "pinned": false},
        \{"motif": "chip", "x": 5, "y": 16, "rotation": 0, "pinned": false},
        \{"motif": "chip", "x": 16, "y": 16, "rotation": 180, "pinned": false}
      ]}

      """
    expect run_command("design.json out --from out/layout.json --tries 0") == CommandResult {
      exit_code: 0,
      stdout: "From the layout: 1 pinned, 3 loose, 0 set aside.\n\n{rest}",
    }

    expect files_in("out") == first
  })
}

test "a position is a copy's center of area, about which it's turned clockwise" with scenarios {
  sail =
    `{"name": "sail", "quantity": 1, "points": [[0, 0], [30, 0], [0, 30]], "rotations": [0, 90]}`
  with_tool(() => {
    write_design(100.0, 100.0, [sail, square("dot", 2, side: 2.0)])
    write_layout([
      `{"motif": "sail", "x": 50, "y": 50, "rotation": 90, "pinned": true}`,
      `{"motif": "dot", "x": 62, "y": 55, "pinned": true}`,
      `{"motif": "dot", "x": 42, "y": 62, "pinned": true}`,
    ])
    expect run_command("design.json out --from mine.json --tries 200").exit_code == 0
    expect saved("out/tile.svg").contains("points='60,40 60,70 30,40'")
  })
}

test "squares that are exactly the clearance apart stay however they're turned, and no closer"
    with scenarios {
  (x, exit_code, stderr) =
    each(("31.75", 0, ""), ("31.749", 2, "toss: mine.json: Copy 3 (chip): no room\n"))
  with_tool(() => {
    write_design(50.8, 12.7, [square("chip", 4, "0, 90, 180, 270", side: 9.525)], clearance: 3.175)
    write_layout([
      `{"motif": "chip", "x": 6.35, "y": 6.35, "rotation": 0, "pinned": true}`,
      `{"motif": "chip", "x": 19.05, "y": 6.35, "rotation": 90, "pinned": true}`,
      "\{\"motif\": \"chip\", \"x\": {x}, \"y\": 6.35, \"rotation\": 180, \"pinned\": true}",
      `{"motif": "chip", "x": 44.45, "y": 6.35, "rotation": 270, "pinned": true}`,
    ])
    run = run_command("design.json out --from mine.json --tries 0")
    expect run.exit_code == exit_code and run.stderr == stderr
  })
}

// The tile has room for one of these, and the slab is slightly larger.
const chip_and_slab: List<Text> = [square("chip", 1, side: 9.9), square("slab", 1)]

test "a loose copy gives way to a larger motif" with scenarios {
  with_tool(() => {
    write_design(11.0, 11.0, chip_and_slab)
    write_layout([`{"motif": "chip", "x": 5, "y": 5}`])
    stdout = """
      From the layout: 0 pinned, 0 loose, 1 set aside.
      Copy 1 (chip): no room

      Motif  Requested  Placed  Unplaced
      chip           1       0         1
      slab           1       1         0

      {flawless("4.1", "23.9")}
      """
    expect run_command("design.json out --from mine.json") == CommandResult { exit_code: 0, stdout }
  })
}

test "a pinned copy keeps its room from a larger motif" with scenarios {
  with_tool(() => {
    write_design(11.0, 11.0, chip_and_slab)
    write_layout([`{"motif": "chip", "x": 5, "y": 5, "pinned": true}`])
    stdout = """
      From the layout: 1 pinned, 0 loose, 0 set aside.

      Motif  Requested  Placed  Unplaced
      chip           1       1         0
      slab           1       0         1

      {flawless("4.2", "24")}
      """
    expect run_command("design.json out --from mine.json") == CommandResult { exit_code: 0, stdout }
  })
}

test "a tile that's all pinned is checked, and left as it is" with scenarios {
  with_tool(() => {
    write_design(40.0, 20.0, [square("chip", 2, "0, 180")])
    write_layout([
      `{"motif": "chip", "x": 10, "y": 10, "rotation": 0, "pinned": true}`,
      `{"motif": "chip", "x": 22, "y": 10, "rotation": 180, "pinned": true}`,
    ])
    stdout = """
      From the layout: 2 pinned, 0 loose, 0 set aside.

      Motif  Requested  Placed  Unplaced
      chip           2       2         0

      Flaws             Tossed  Repaired
      Holes                  1         1
      Empty lanes            2         2
      Clumps of twins        1         1
      Stripes of twins       0         0
      Flaw score          1112      1112

      Kept 0 of 50 repairs tried.
      A hole is over 16.7 mm across. A lane is 5.6 mm wide and over 59.3 mm long.

      Remaining flaws, by score:
         804  endless lane, vertical, from (0, 0)
         252  endless lane, horizontal, from (0, 0)
          43  clump of 2 × chip, one at (10, 10)
          13  hole 18.9 mm across at (35, 0)

      """
    expect run_command("design.json out --from mine.json --tries 50")
      == CommandResult { exit_code: 0, stdout }
  })
}

test "a layout that's refused exits with 2, and changes no file" with scenarios {
  (second, name, message) = each(
    (
      `{"motif": "chip", "x": 32.001, "y": 30, "pinned": true}`,
      "mine.json",
      "Copy 2 (chip): no room",
    ),
    (`{"motif": "chip", "x": 5, "y": 5, "pined": true}`, "mine.json", "pined"),
    (`{"motif": "chip"`, "mine.json", "toss: mine.json: "),
    ("", "missing.json", "no such file or folder"),
  )
  with_tool(() => {
    write_design(40.0, 40.0, [square("chip", 2, "0, 180")], "half-drop")
    write_layout([`{"motif": "chip", "x": 3, "y": 10, "pinned": true}`, second])
    expect run_command("design.json out --tries 0").exit_code == 0
    before = files_in("out")
    run = run_command("design.json out --from {name}")
    expect run.exit_code == 2 and run.stdout == "" and run.stderr.contains(message)
    expect files_in("out") == before
  })
}
