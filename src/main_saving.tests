// How the command saves: what it won't overwrite, and what a failure or a second run leaves.
import random
import server/scenarios {
  CommandResult, check_concurrent, main_host, read_file, run_command, write_file,
}
import ./layout_file
import ./main { files_in, flawless, sample, saved, square, with_tool, write_design, write_layout }

const outputs: List<Text> = ["tile.svg", "layout.json", "preview.svg"]

// Writes a layout of the sample design.
fn write_pinned_dart() {
  write_layout([`{"motif": "dart", "x": 50, "y": 40, "pinned": true}`])
}

fn save_pinned_print(folder: Str) {
  write_pinned_dart()
  expect run_command("design.json {folder} --from mine.json --tries 0").exit_code == 0
}

// Puts one file in a folder. The run is refused with this message, and leaves just that file there.
fn expect_refused(arguments: Str, folder: Str, name: Str, text: Str, message: Str) {
  write_file("{folder}/{name}", text)
  expect run_command(arguments) == CommandResult { exit_code: 2, stderr: "toss: {message}\n" }
  expect saved("{folder}/{name}") == text
  expect outputs.all(other => other == name or read_file("{folder}/{other}") is none)
}

test "the design is never overwritten" with scenarios {
  name = each(outputs)
  (folder, path) = each((".", "{name}"), ("out", "out/{name}"))
  with_tool(() => {
    expect_refused("{path} {folder}", folder, name, sample, "{name} would overwrite the design")
  })
}

test "a picture never overwrites the layout that the run starts from" with scenarios {
  name = each("tile.svg", "preview.svg")
  (folder, path) = each((".", "{name}"), ("out", "out/{name}"))
  layout = each(`{"copies": []}`, `{"copies": [{"motif": "chip", "x": 5, "y": 5}]}`)
  with_tool(() => {
    write_design(11.0, 11.0, [square("chip", 1)])
    message = "{name} would overwrite the layout"
    expect_refused("design.json {folder} --from {path}", folder, name, layout, message)
  })
}

test "a pin that can't stay is reported before a picture that would overwrite its layout"
    with scenarios {
  with_tool(() => {
    write_design(11.0, 11.0, [square("chip", 1)])
    expect_refused(
      "design.json out --from out/tile.svg",
      "out",
      "tile.svg",
      `{"copies": [{"motif": "chip", "x": 5, "y": 5, "rotation": 90, "pinned": true}]}`,
      "out/tile.svg: Copy 1 (chip): rotation not allowed",
    )
  })
}

test "a run without --from is refused if its folder has pins, and says how to go on"
    with scenarios {
  with_tool(() => {
    write_design(22.0, 22.0, [square("chip", 4, "0", balanced: "false")])
    pinned = """
      \{"copies": [
        \{"motif": "chip", "x": 5, "y": 5, "rotation": 0, "pinned": false},
        \{"motif": "chip", "x": 16, "y": 5, "rotation": 0, "pinned": true},
        \{"motif": "chip", "x": 5, "y": 16, "rotation": 0, "pinned": false},
        \{"motif": "chip", "x": 16, "y": 16, "rotation": 0, "pinned": false}
      ]}
      """
    write_file("out/layout.json", pinned)
    expect run_command("design.json out --seed 2") == CommandResult {
      exit_code: 2,
      stderr: "toss: out/layout.json has pinned copies. To go on from it, add --from out/layout.json\n",
    }

    expect saved("out/layout.json") == pinned
    expect read_file("out/tile.svg") is none and read_file("out/preview.svg") is none
    stdout = """
      From the layout: 1 pinned, 3 loose, 0 set aside.

      Motif  Requested  Placed  Unplaced
      chip           4       4         0

      {flawless("4.1", "23.9")}
      """
    expect run_command("design.json out --from out/layout.json")
      == CommandResult { exit_code: 0, stdout }
  })
}

test "a run without --from is refused for a pin of a motif that isn't in the design"
    with scenarios {
  with_tool(() => {
    write_design(11.0, 11.0, [square("chip", 1)])
    expect_refused(
      "design.json out",
      "out",
      "layout.json",
      `{"copies": [{"motif": "fern", "x": 5, "y": 5, "pinned": true}]}`,
      "out/layout.json has pinned copies. To go on from it, add --from out/layout.json",
    )
  })
}

test "a run without --from replaces a layout that has a pin and a typing mistake" with scenarios {
  with_tool(() => {
    write_design(11.0, 11.0, [square("chip", 1)])
    write_file(
      "out/layout.json",
      `{"copies": [{"motif": "chip", "x": 5, "y": 5, "pinned": true, "rotaton": 0}]}`,
    )
    stdout = """
      Motif  Requested  Placed  Unplaced
      chip           1       1         0

      {flawless("4.1", "23.9")}
      """
    expect run_command("design.json out") == CommandResult { exit_code: 0, stdout }
    [copy_left] = layout_file.parse(saved("out/layout.json")) else panic("not one copy")
    expect copy_left.motif == "chip" and not copy_left.pinned
  })
}

// A pin counts whether or not it suits this design.
test "a run without --from keeps any valid layout that has a pin, and replaces any other file" (
  seed: u32,
) with scenarios {
  var rng = random.new(seed), copies = List<Text>(), has_pin = false
  for _ in 0..rng.between(0, 4) {
    (field, is_pinned) =
      [("", false), (`, "pinned": false`, false), (`, "pinned": true`, true)][rng.below(3)]
    name = ["chip", "fern", "pinned"][rng.below(3)]
    copies.push("\{\"motif\": \"{name}\", \"x\": {rng.between(-20, 20)}, \"y\": 5{field}}")
    has_pin = has_pin or is_pinned
  }

  whole = "\{\"copies\": [{copies.join(", ")}]}"
  is_valid = rng.chance(0.7)
  text: Text = if is_valid { whole } else { whole[..rng.below(whole.size)] }
  with_tool(() => {
    write_design(11.0, 11.0, [square("chip", 1)])
    write_file("out/layout.json", text)
    run = run_command("design.json out")
    if is_valid and has_pin {
      expect run.exit_code == 2 and saved("out/layout.json") == text
    } else {
      expect run.exit_code == 0 and run_command("design.json new").exit_code == 0
      expect files_in("out") == files_in("new")
    }
  })
}

test "a layout.json that can't be read may have pins, so a run without --from changes no file"
    with scenarios {
  with_tool(() => {
    save_pinned_print("out")
    before = files_in("out")
    main_host().edit_disk(disk => { disk.denied = ["out/layout.json"] })
    expect run_command("design.json out --tries 0").exit_code == 3
    main_host().edit_disk(disk => { disk.denied = [] })
    expect files_in("out") == before
  })
}

test "a run with --from replaces the folder's pins with its own layout's" with scenarios {
  with_tool(() => {
    save_pinned_print("out")
    write_layout([])
    expect run_command("design.json out --from mine.json --tries 0").exit_code == 0
    expect not saved("out/layout.json").contains(`"pinned": true`)
  })
}

test "a disk that fills up doesn't leave a new tile beside the old preview" with scenarios {
  with_tool(() => {
    expect run_command("design.json out --tries 0").exit_code == 0
    (old_tile, old_preview) = (saved("out/tile.svg"), saved("out/preview.svg"))

    // There's room for a tile, but not for this preview.
    main_host().edit_disk(disk => { disk.free_bytes = 10_000 })
    expect run_command("design.json out --tries 0 --seed 2 --repeats 30").exit_code == 3
    expect saved("out/tile.svg") == old_tile or saved("out/preview.svg") != old_preview
  })
}

// Runs into out/ while anything may fail. That starts with the same files as old/, and new/ has
// what the run saves if nothing fails.
fn expect_old_or_new_after_faults(options: Str) {
  run = simulate(() => run_command("design.json out {options}"))
  (before, after, left) = (files_in("old"), files_in("new"), files_in("out"))
  expect before.layout != after.layout
  expect left.tile == before.tile or left.tile == after.tile
  expect left.layout == before.layout or left.layout == after.layout
  expect left == before or left == after or not left.preview.contains("<polygon")
  expect left == after or run.exit_code != 0
  expect left == before or run.exit_code != 2
}

test "whatever fails, a preview that shows any motif is of the tile and layout beside it"
    with scenarios {
  with_tool(() => {
    for rest in ["old --seed 1", "out --seed 1", "new --seed 2"] {
      expect run_command("design.json {rest} --tries 0").exit_code == 0
    }

    expect_old_or_new_after_faults("--seed 2 --tries 0")
  })
}

test "whatever fails, a run leaves the layout that it goes on from whole, old or new"
    with scenarios {
  with_tool(() => {
    save_pinned_print("old")
    save_pinned_print("out")
    expect run_command("design.json new --from old/layout.json --tries 20").exit_code == 0
    expect_old_or_new_after_faults("--from out/layout.json --tries 20")
  })
}

test "whatever fails, a run without --from changes no file beside a pin" with scenarios {
  with_tool(() => {
    save_pinned_print("out")
    before = files_in("out")
    run = simulate(() => run_command("design.json out --tries 0"))
    expect run.exit_code != 0 and files_in("out") == before
  })
}

test "two runs into one folder leave the files of one of them" with scenarios {
  with_tool(() => {
    check_concurrent("design.json out --seed 1 --tries 0", "design.json out --seed 2 --tries 0")
  })
}

test "a run that goes on from the folder's layout doesn't undo another run's pin" with scenarios {
  with_tool(() => {
    expect run_command("design.json out --tries 0").exit_code == 0
    write_pinned_dart()
    check_concurrent(
      "design.json out --from out/layout.json --tries 0",
      "design.json out --from mine.json --tries 0",
    )
  })
}

test "a run without --from doesn't drop the pins that another run is going on from" with scenarios {
  with_tool(() => {
    save_pinned_print("out")
    check_concurrent(
      "design.json out --from out/layout.json --tries 20",
      "design.json out --tries 0",
    )
    expect saved("out/layout.json").contains(`"pinned": true`)
  })
}
