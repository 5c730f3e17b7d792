// What the command prints.
import unicode
import ./flaw { Band, Category, Flaw, Twins }
import ./geometry { Point, per_mm, rounded }
import ./layout { Layout }
import ./repair { Outcome }
import ./resume { Account }
import ./survey { Survey }

const listed_flaws = 10

// This comes before the summary, in a run that starts from a layout.
pub fn opening(account: Account) -> Text {
  set_aside = account.set_aside().size
  stayed = account.loose.size - set_aside
  var text = "From the layout: {account.pinned} pinned, {stayed} loose, {set_aside} set aside.\n"
  for verdict in account.loose {
    if verdict.fate is not :stays(_) { text += "{verdict.describe()}\n" }
  }

  text + "\n"
}

pub fn summary(start: Survey, outcome: Outcome) -> Text {
  end = outcome.survey
  gauge = end.inspector.gauge
  limits = """
    Kept {outcome.kept} of {outcome.tried.with_noun("repair")} tried.
    A hole is over {size(2 * gauge.hole_radius)} mm across. A lane is {size(gauge.lane_width)} mm wide and over {size(gauge.lane_length)} mm long.

    """
  [counts(end.layout) + rotations(end.layout), scores(start, end), limits, remaining(end)].join(
    "\n"
  )
}

fn scores(start: Survey, end: Survey) -> Text {
  var rows: List<List<Text>> = [["Flaws", "Tossed", "Repaired"]]
  for category in Category.all {
    rows.push([category.title, "{start.count(category)}", "{end.count(category)}"])
  }

  rows.push(["Flaw score", "{start.score}", "{end.score}"])
  unicode.format_table(rows, [:left, :right, :right])
}

fn remaining(survey: Survey) -> Text {
  if survey.flaws.is_empty() { return "No flaws remain.\n" }
  var text = "Remaining flaws, by score:\n"
  for found in survey.flaws.sorted_by(each => -each.severity).first_items(listed_flaws) {
    text += "{"{found.severity}".pad_start(6)}  {describe(survey, found)}\n"
  }

  unlisted = survey.flaws.size - listed_flaws
  if unlisted > 0 { text += "The preview marks {unlisted} more.\n" }
  text
}

fn counts(layout: Layout) -> Text {
  var rows: List<List<Text>> = [["Motif", "Requested", "Placed", "Unplaced"]]
  for index, motif in layout.design.motifs {
    placed = layout.placed.count(each => each.motif == index)
    rows.push([motif.name, "{motif.quantity}", "{placed}", "{layout.unplaced[index]}"])
  }

  unicode.format_table(rows, [:left, :right, :right, :right])
}

// Each balanced motif has a line.
fn rotations(layout: Layout) -> Text {
  var text = ""
  for index, motif in layout.design.motifs {
    shares = layout.shares[index] else continue
    parts = List.filled_by(
      motif.poses.size,
      pose => "{shares.counts[pose]} at {motif.poses[pose].degrees}",
    )
    text += "Rotations of {motif.name}: {parts.join(", ")}\n"
  }

  text
}

// Places are in millimeters from the tile's top left corner.
pub fn describe(survey: Survey, found: Flaw) -> Text {
  layout = survey.layout
  match found.kind {
    :hole(hole) => "hole {size(2 * hole.radius)} mm across at {place(layout, hole.center)}"
    :lane(band) => {
      length: Text = if band.is_endless {
        "endless"
      } else {
        "{size(rounded(band.to.minus(band.from).length()))} mm"
      }

      "{length} lane, {slope(band)}, from {place(layout, band.from)}"
    }
    :clump(twins, _) => "clump of {group(layout, twins)}"
    :stripe(twins, band) => "stripe, {slope(band)}, of {group(layout, twins)}"
  }
}

fn size(length: Int) -> Text {
  (F64(length) / F64(per_mm)).to_fixed(1).without_trailing_zeros()
}

fn place(layout: Layout, point: Point) -> Text {
  inside = layout.design.tile.wrap(point)
  "({size(inside.x)}, {size(inside.y)})"
}

fn group(layout: Layout, twins: Twins) -> Text {
  name = layout.design.motifs[twins.motif].name
  "{twins.members.size} × {name}, one at {place(layout, layout.placed[twins.members[0]].at)}"
}

fn slope(band: Band) -> Text {
  step = band.to.minus(band.from)
  degrees = rounded(F64(step.y).atan2(F64(step.x)).to_degrees())
  match degrees {
    0 => "horizontal"
    90 | -90 => "vertical"
    else => "{if degrees < 0 { "rising" } else { "falling" }} {degrees.abs()}°"
  }
}
