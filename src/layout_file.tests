import random
import ./samples { at_mm }

test "each copy has a line, in the design's order of motifs, then by y, then x" {
  var wanted = samples.squares(:straight, 4)
  outline = wanted.motifs[0].poses[0].outline
  wanted.motifs.push(samples.motif_of(`a "rose"`, 1, outline, [0.0, -22.5]))
  var layout = Layout(wanted)
  expect layout.place(1, 1, Point(40_125, 1), is_pinned: true)
  for (x, y) in [(70, 50), (9, 50), (180, -70)] { expect layout.place(0, 0, at_mm(x, y)) }
  expect text(layout) == """
    \{"copies": [
      \{"motif": "square", "x": 80, "y": 30, "rotation": 0, "pinned": false},
      \{"motif": "square", "x": 9, "y": 50, "rotation": 0, "pinned": false},
      \{"motif": "square", "x": 70, "y": 50, "rotation": 0, "pinned": false},
      \{"motif": "a \\"rose\\"", "x": 40.125, "y": 0.001, "rotation": -22.5, "pinned": true}
    ]}

    """
}

test "a blank tile has no copies" {
  expect text(samples.squares_at(:straight, [])) == "\{\"copies\": [\n]}\n"
}

const sample = """
  \{"copies": [
    \{"motif": "rose", "x": 40.1254, "y": -72, "rotation": 30, "pinned": true},
    \{"motif": "leaf", "x": 1, "y": 2}
  ]}
  """

fn refusal(from: Str, to: Str) -> Text {
  _ = parse(sample.replace(from, to)) catch e { return e.message }
  "accepted"
}

test "a copy is read to the micrometer, and is upright and loose unless it says otherwise" {
  [rose, leaf] = parse(sample) else panic("expected two copies")
  expect rose.motif == "rose" and rose.center() == Point(40_125, -72_000)
  expect rose.rotation == 30.0 and rose.pinned
  expect leaf.rotation == 0.0 and not leaf.pinned
}

test "a mistake is refused, with where it is" {
  expect refusal("leaf", " ") == `"copies[1].motif": must be printable, and not blank`
  expect refusal("40.1254", "10000.001") == `"copies[0].x": must be from -10000 to 10000 mm`
  expect refusal("-72", "-1e99") == `"copies[0].y": must be from -10000 to 10000 mm`
  expect refusal("30", "390") == `"copies[0].rotation": must be from -360 to 360 degrees`
  expect refusal("30", `"NaN"`).contains("copies[0].rotation")
  expect refusal("true", "null").contains("copies[0].pinned")
  expect refusal("pinned", "pined").contains("pined")
  expect refusal(`"copies"`, `"seed": 1, "copies"`).contains("line 1: the name at column 2")
  expect refusal(`, "y": 2`, "").contains("copies[1].y")
  expect refusal(sample, "\{}").contains("copies")
}

test "a damaged layout is read or refused, and never panics" (position: u16, byte: u8) {
  var source = copy sample.bytes
  source[Int(position) % source.size] = byte
  _ = parse(source) catch e { expect not e.message.is_empty() }
}

test "every placed copy reads back exactly" (seed: u32) {
  var rng = random.new(seed)
  layout = samples.any_pinned_layout(edit rng)
  entries = parse(text(layout))
  expect entries.size == layout.placed.size
  for placement in layout.placed {
    motif = layout.design.motifs[placement.motif]
    entry = entries.first_where(found => found.center() == placement.at) else panic("it's missing")
    expect entry.motif == motif.name and entry.pinned == placement.is_pinned
    expect entry.rotation == motif.poses[placement.pose].degrees
  }
}
