// How the command treats balanced motifs, in a toss and in a layout.
import server/scenarios { CommandResult, read_file, run_command }
import ./main { files_in, flawless, saved, square, with_tool, write_design, write_layout }

test "a balanced motif's rotations are counted under the table" with scenarios {
  with_tool(() => {
    write_design(22.2, 11.0, [square("chip", 2, "0, 180", balanced: "true")])
    stdout = """
      Motif  Requested  Placed  Unplaced
      chip           2       2         0
      Rotations of chip: 1 at 0, 1 at 180

      {flawless("4.2", "24.1")}
      """
    expect run_command("design.json out") == CommandResult { exit_code: 0, stdout }
  })
}

test "a design is refused if `balanced` isn't true or false" with scenarios {
  with_tool(() => {
    write_design(22.2, 11.0, [square("chip", 2, "0, 180", balanced: `"yes"`)])
    run = run_command("design.json out")
    expect run.exit_code == 2 and run.stderr.contains("balanced")
    expect read_file("out/tile.svg") is none
  })
}

test "a saved print is balanced by turning copies, and then stays as it is" with scenarios {
  with_tool(() => {
    write_design(22.0, 22.0, [square("chip", 4, "0, 180", balanced: "true")])
    write_layout([
      `{"motif": "chip", "x": 5, "y": 5, "rotation": 0}`,
      `{"motif": "chip", "x": 16, "y": 5, "rotation": 0}`,
      `{"motif": "chip", "x": 5, "y": 16, "rotation": 0}`,
      `{"motif": "chip", "x": 16, "y": 16, "rotation": 0}`,
    ])
    rest = """
      Motif  Requested  Placed  Unplaced
      chip           4       4         0
      Rotations of chip: 2 at 0, 2 at 180

      {flawless("4.1", "23.9")}
      """
    stdout = """
      From the layout: 0 pinned, 4 loose, 0 set aside.
      Copy 2 (chip): turned to 180
      Copy 3 (chip): turned to 180

      {rest}
      """
    expect run_command("design.json out --from mine.json") == CommandResult { exit_code: 0, stdout }
    first = files_in("out")
    expect first.layout == """
      \{"copies": [
        \{"motif": "chip", "x": 5, "y": 5, "rotation": 0, "pinned": false},
        \{"motif": "chip", "x": 16, "y": 5, "rotation": 180, "pinned": false},
        \{"motif": "chip", "x": 5, "y": 16, "rotation": 180, "pinned": false},
        \{"motif": "chip", "x": 16, "y": 16, "rotation": 0, "pinned": false}
      ]}

      """
    expect run_command("design.json out --from out/layout.json --tries 0") == CommandResult {
      exit_code: 0,
      stdout: "From the layout: 0 pinned, 4 loose, 0 set aside.\n\n{rest}",
    }

    expect files_in("out") == first
  })
}

test "a copy that a layout lacks is tossed in at the rotation that's left" with scenarios {
  with_tool(() => {
    write_design(22.2, 11.0, [square("chip", 2, "180, 270", balanced: "true")])
    write_layout([`{"motif": "chip", "x": 5, "y": 5, "rotation": 270}`])
    stdout = """
      From the layout: 0 pinned, 1 loose, 0 set aside.

      Motif  Requested  Placed  Unplaced
      chip           2       2         0
      Rotations of chip: 1 at 180, 1 at 270

      {flawless("4.2", "24.1")}
      """
    expect run_command("design.json out --from mine.json") == CommandResult { exit_code: 0, stdout }
  })
}

test "turned copies are listed among those that were set aside, in file order" with scenarios {
  with_tool(() => {
    write_design(22.0, 22.0, [square("chip", 4, "90, 0, 180, -180", balanced: "true")])
    write_layout([
      `{"motif": "chip", "x": 5, "y": 5, "rotation": 180}`,
      `{"motif": "chip", "x": 16, "y": 5, "rotation": -180}`,
      `{"motif": "chip", "x": 5, "y": 16, "rotation": 180}`,
      `{"motif": "chip", "x": 16, "y": 16, "rotation": 270}`,
      `{"motif": "chip", "x": 16, "y": 16, "rotation": 90}`,
      `{"motif": "chip", "x": 5, "y": 5, "rotation": 180}`,
    ])
    stdout = """
      From the layout: 0 pinned, 4 loose, 2 set aside.
      Copy 3 (chip): turned to 90
      Copy 4 (chip): rotation not allowed
      Copy 5 (chip): turned to 0
      Copy 6 (chip): over the quantity

      Motif  Requested  Placed  Unplaced
      chip           4       4         0
      Rotations of chip: 1 at 90, 1 at 0, 2 at 180

      {flawless("4.1", "23.9")}
      """
    expect run_command("design.json out --from mine.json") == CommandResult { exit_code: 0, stdout }
    expect not saved("out/layout.json").contains("-180")
  })
}

test "a copy that has no room once it's turned is set aside" with scenarios {
  slab = """
    \{"name": "slab", "quantity": 2, "rotations": [0, 90], "balanced": true,
      "points": [[0, 0], [10, 0], [10, 9.9], [0, 9.9]]}
    """
  with_tool(() => {
    write_design(22.0, 10.9, [slab])
    write_layout([`{"motif": "slab", "x": 5, "y": 5}`, `{"motif": "slab", "x": 16, "y": 5}`])
    stdout = """
      From the layout: 0 pinned, 1 loose, 1 set aside.
      Copy 2 (slab): no room

      Motif  Requested  Placed  Unplaced
      slab           2       1         1
      Rotations of slab: 1 at 0, 0 at 90

      Flaws             Tossed  Repaired
      Holes                  1         1
      Empty lanes            1         1
      Clumps of twins        0         0
      Stripes of twins       0         0
      Flaw score           974       974

      Kept 0 of 0 repairs tried.
      A hole is over 10.5 mm across. A lane is 3.5 mm wide and over 40.8 mm long.

      Remaining flaws, by score:
         955  endless lane, vertical, from (18.6, 0)
          19  hole 11 mm across at (16.5, 0)

      """
    expect run_command("design.json out --from mine.json --tries 0")
      == CommandResult { exit_code: 0, stdout }
  })
}

test "only balanced motifs are turned and have a line, in the design's order" with scenarios {
  motifs = [
    square("slab", 2, "0, 180", balanced: "false"),
    square("fern", 0, "0, 22.5", balanced: "true"),
    square("chip", 2, "0, 90, 180, 270", balanced: "true"),
  ]
  with_tool(() => {
    write_design(22.0, 22.0, motifs)
    write_layout([
      `{"motif": "chip", "x": 5, "y": 5, "rotation": 180}`,
      `{"motif": "slab", "x": 16, "y": 5, "rotation": 180}`,
      `{"motif": "slab", "x": 5, "y": 16, "rotation": 180}`,
      `{"motif": "chip", "x": 16, "y": 16, "rotation": 180}`,
    ])
    stdout = """
      From the layout: 0 pinned, 4 loose, 0 set aside.
      Copy 4 (chip): turned to 0

      Motif  Requested  Placed  Unplaced
      slab           2       2         0
      fern           0       0         0
      chip           2       2         0
      Rotations of fern: 0 at 0, 0 at 22.5
      Rotations of chip: 1 at 0, 0 at 90, 1 at 180, 0 at 270

      {flawless("4.1", "23.9")}
      """
    expect run_command("design.json out --from mine.json") == CommandResult { exit_code: 0, stdout }
  })
}

test "the copies that are turned in a half-drop are the last, by distance across the seams"
    with scenarios {
  with_tool(() => {
    write_design(22.0, 22.0, [square("chip", 4, "0, 180", balanced: "true")], "half-drop")
    write_layout([
      `{"motif": "chip", "x": 5, "y": 5}`,
      `{"motif": "chip", "x": 5, "y": 16}`,
      `{"motif": "chip", "x": 16, "y": 10.5}`,
      `{"motif": "chip", "x": 16, "y": 21.5}`,
    ])
    stdout = """
      From the layout: 0 pinned, 4 loose, 0 set aside.
      Copy 2 (chip): turned to 180
      Copy 4 (chip): turned to 180

      Motif  Requested  Placed  Unplaced
      chip           4       4         0
      Rotations of chip: 2 at 0, 2 at 180

      {flawless("4.1", "23.9")}
      """
    expect run_command("design.json out --from mine.json --tries 0")
      == CommandResult { exit_code: 0, stdout }
  })
}

test "a pin doesn't count in how far apart the loose copies are" with scenarios {
  with_tool(() => {
    write_design(22.0, 22.0, [square("chip", 4, "0, 90, 180, 270", balanced: "true")])
    write_layout([
      `{"motif": "chip", "x": 5, "y": 5}`,
      `{"motif": "chip", "x": 16, "y": 5, "pinned": true}`,
      `{"motif": "chip", "x": 5, "y": 16}`,
      `{"motif": "chip", "x": 16, "y": 16}`,
    ])
    stdout = """
      From the layout: 1 pinned, 3 loose, 0 set aside.
      Copy 1 (chip): turned to 90
      Copy 3 (chip): turned to 270
      Copy 4 (chip): turned to 180

      Motif  Requested  Placed  Unplaced
      chip           4       4         0
      Rotations of chip: 1 at 0, 1 at 90, 1 at 180, 1 at 270

      {flawless("4.1", "23.9")}
      """
    expect run_command("design.json out --from mine.json --tries 0")
      == CommandResult { exit_code: 0, stdout }
  })
}

test "a pin is never turned, so one whose rotation is full refuses the run" with scenarios {
  (quantity, reason) = each((2, "rotation is full"), (1, "over the quantity"))
  with_tool(() => {
    write_design(22.0, 22.0, [square("chip", quantity, "0, 180", balanced: "true")])
    expect run_command("design.json out --tries 0").exit_code == 0
    before = files_in("out")
    write_layout([
      `{"motif": "chip", "x": 5, "y": 5, "rotation": 180, "pinned": true}`,
      `{"motif": "chip", "x": 16, "y": 16, "rotation": -180, "pinned": true}`,
    ])
    expect run_command("design.json out --from mine.json")
      == CommandResult { exit_code: 2, stderr: "toss: mine.json: Copy 2 (chip): {reason}\n" }
    expect files_in("out") == before
  })
}

test "a refused pin has its number in the file, though pins are taken first" with scenarios {
  with_tool(() => {
    write_design(22.0, 22.0, [square("chip", 4, "0, 180", balanced: "true")])
    write_layout([
      `{"motif": "chip", "x": 5, "y": 16}`,
      `{"motif": "chip", "x": 5, "y": 5, "rotation": 180, "pinned": true}`,
      `{"motif": "chip", "x": 16, "y": 5, "rotation": -180, "pinned": true}`,
      `{"motif": "chip", "x": 16, "y": 16, "rotation": 180, "pinned": true}`,
    ])
    expect run_command("design.json out --from mine.json") == CommandResult {
      exit_code: 2,
      stderr: "toss: mine.json: Copy 4 (chip): rotation is full\n",
    }

    expect read_file("out/layout.json") is none
  })
}
