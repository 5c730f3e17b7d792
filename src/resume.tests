import random
import ./geometry { Outline, Point }
import ./layout_file
import ./repair
import ./samples { at_mm, squares_and }
import ./survey { Survey }
import ./tile { Repeat, Tile }

fn loose(motif: Str, x: F64, y: F64, rotation: F64 = 0.0) -> Entry {
  Entry { motif, x, y, rotation }
}

fn pinned(motif: Str, x: F64, y: F64, rotation: F64 = 0.0) -> Entry {
  Entry { motif, x, y, rotation, pinned: true }
}

fn resumed(design: Design, entries: [Entry]) -> (Layout, Account) {
  var rng = random.new(1)
  fill_around(design, entries, edit rng)
}

fn set_aside(design: Design, entries: [Entry]) -> List<Text> {
  resumed(design, entries).1.set_aside().map(each => each.describe())
}

fn on_square(number: Int, fate: Fate) -> Verdict { Verdict { number, motif: "square", fate } }

test "copies stay as given, and the rest of the quantities are tossed in" {
  (layout, account) =
    resumed(squares_and([("slab", 30)]), [loose("square", 10.0, 10.5), pinned("slab", 50.0, 50.0)])
  expect account == Account { pinned: 1, loose: [on_square(1, :stays(layout.placed[1]))] }
  expect layout.placed[..2] == [
    Placement { motif: 1, pose: 0, at: at_mm(50, 50), is_pinned: true },
    Placement { motif: 0, pose: 0, at: Point(10_000, 10_500) },
  ]
  expect layout.unplaced == [0, 0] and not layout.placed[2].is_pinned
}

test "a position outside the tile wraps by the repeat" {
  (repeat, inside) = each((Repeat.straight, at_mm(10, 94)), (Repeat.half_drop, at_mm(10, 44)))
  expect resumed(squares_and([], repeat), [pinned("square", 110.0, -6.0)]).0.placed[0].at == inside
}

test "only the first reason that applies is reported" {
  entries: List<Entry> = [
    loose("square", 10.0, 10.0),
    loose("square", 21.999, 10.0),
    loose("square", 22.0, 10.0),
    loose("square", 10.0, 10.0),
    loose("square", 10.0, 10.0, 90.0),
    loose("fern", 10.0, 10.0, 90.0),
    loose("giant", 60.0, 60.0),
  ]
  expect set_aside(squares_and([("giant", 100)]), entries) == [
    "Copy 2 (square): no room",
    "Copy 4 (square): over the quantity",
    "Copy 5 (square): rotation not allowed",
    "Copy 6 (fern): not in the design",
    "Copy 7 (giant): no room",
  ]
}

test "pinned copies are taken first, then the largest, and ties in file order" {
  design = squares_and([("slab", 30), ("equal", 10)])
  (square, slab, equal) =
    (loose("square", 9.0, 9.0), loose("slab", 9.0, 9.0), loose("equal", 9.0, 9.0))
  expect set_aside(design, [slab, pinned("square", 9.0, 9.0)]) == ["Copy 1 (slab): no room"]
  expect set_aside(design, [square, slab]) == ["Copy 1 (square): no room"]
  expect set_aside(design, [equal, square]) == ["Copy 2 (square): no room"]
  expect set_aside(design, [square, equal]) == ["Copy 2 (equal): no room"]
}

test "the first pinned copy that can't stay refuses the run" {
  (entry, reason) = each(
    (pinned("fern", 50.0, 50.0), Reason.not_in_design),
    (pinned("square", 50.0, 50.0, 1.0), Reason.rotation_not_allowed),
    (pinned("slab", 50.0, 50.0), Reason.over_quantity),
    (pinned("square", 95.0, 10.0), Reason.no_room),
  )
  entries: List<Entry> = [
    loose("moss", 0.0, 0.0),
    pinned("slab", 10.0, 10.0),
    entry,
    pinned("moss", 0.0, 0.0),
  ]
  _ = resumed(squares_and([("slab", 30)]), entries) catch refusal {
    expect refusal == Verdict { number: 3, motif: entry.motif, fate: :cannot_stay(reason) }
    return
  }

  panic("it wasn't refused")
}

test "a run's own layout gives the same print, if nothing was unplaced" (seed: u32) {
  var rng = random.new(seed)
  repaired =
    repair.improve(Survey.of(samples.any_pinned_layout(edit rng)), 5, edit rng).survey.layout
  var design = copy repaired.design
  for index, count in repaired.unplaced { design.motifs[index].quantity -= count }

  (layout, account) = resumed(design, layout_file.parse(layout_file.text(repaired)))
  expect Set.of(layout.placed) == Set.of(repaired.placed) and account.set_aside().is_empty()
}

test "copies that give way are set aside in file order, and tossed afresh" {
  // The slab can pass one square across and one down, but not all three.
  var design = squares_and([("slab", 70)])
  design.motifs[0].quantity = 3
  entries: List<Entry> = [
    loose("square", 50.0, 50.0),
    loose("fern", 0.0, 0.0),
    pinned("square", 0.0, 0.0),
    pinned("square", 25.0, 25.0),
  ]
  (layout, account) = resumed(design, entries)
  expect account.pinned == 2 and account.loose == account.set_aside() and layout.unplaced == [0, 0]
  expect set_aside(design, entries)
    == ["Copy 1 (square): no room", "Copy 2 (fern): not in the design"]
}

test "a loose copy is turned about its center, and a pin has first call on its rotation" {
  entries: List<Entry> = [loose("square", 10.0, 10.5, 90.0), pinned("square", 50.0, 50.0, 90.0)]
  (layout, account) = resumed(samples.balanced_squares(3, [180.0, 90.0, 0.0]), entries)
  turn = on_square(1, :turned(layout.placed[1], degrees: 180.0))
  expect account == Account { pinned: 1, loose: [turn] }
  expect layout.placed[..2] == [
    Placement { motif: 0, pose: 1, at: at_mm(50, 50), is_pinned: true },
    Placement { motif: 0, pose: 0, at: Point(10_000, 10_500) },
  ]
}

test "a copy with no room in the first open rotation is set aside, and takes no share" {
  entries: List<Entry> = [
    pinned("square", 10.0, 10.0),
    loose("square", 22.0, 10.0),
    loose("square", 50.0, 50.0),
  ]
  (layout, account) = resumed(samples.balanced_squares(3, [0.0, 45.0, 180.0]), entries)
  expect account.loose == [
    on_square(2, :cannot_stay(:no_room)),
    on_square(3, :turned(layout.placed[1], degrees: 45.0)),
  ]
}

test "a turned copy that gives way is only reported as set aside" {
  var design = samples.balanced_squares(3, [0.0, 90.0, 180.0])
  design.motifs.push(samples.square("slab", 1, 70))
  entries: List<Entry> = [
    loose("square", 50.0, 50.0),
    pinned("square", 0.0, 0.0),
    pinned("square", 25.0, 25.0, 180.0),
  ]
  (layout, account) = resumed(design, entries)
  expect account == Account { pinned: 2, loose: [on_square(1, :cannot_stay(:no_room))] }
  expect samples.by_pose(layout) == [1, 1, 1]
}

test "any print can be balanced, and what stays keeps its center" (seed: u32) {
  var rng = random.new(seed)
  saved = samples.any_layout(edit rng)
  var design = copy saved.design
  for edit motif in design.motifs { motif.is_balanced = true }

  entries = layout_file.parse(layout_file.text(saved))
  (layout, account) = resumed(design, entries)
  samples.expect_sound(layout)
  expect account.loose.map(each => each.number) == List.filled_by(entries.size, index => index + 1)
  for index, entry in entries {
    turn: F64? = match account.loose[index].fate {
      :stays(_) => none
      :turned(_, degrees) => degrees
      :cannot_stay(_) => continue
    }

    kept = layout.placed.first_where(each => each.at == entry.center()) else panic("it moved")
    expect design.motifs[kept.motif].poses[kept.pose].degrees == (turn else entry.rotation)
    expect turn != entry.rotation
  }
}

test "a balanced run's own layout gives the same print, with nothing turned" (seed: u32) {
  var rng = random.new(seed)
  rotations = List.filled_by(rng.between(1, 5), step => 72.0 * F64(step))
  design = samples.balanced_squares(rng.between(0, 14), rotations)
  repaired = repair.improve(Survey.of(scatter.toss(design, edit rng)), 5, edit rng).survey.layout
  (layout, account) = resumed(design, layout_file.parse(layout_file.text(repaired)))
  expect Set.of(layout.placed) == Set.of(repaired.placed)
  expect account.pinned == 0 and account.loose.size == design.motifs[0].quantity
  expect account.loose.all(each => each.fate is :stays(_))
}

test "balancing a saved print leaves both rotations in every half of the tile" (seed: u32) {
  var rng = random.new(seed), design = samples.balanced_squares(rng.between(30, 60), [0.0, 180.0])
  design.tile = Tile { width: 200_000, height: 160_000, repeat: each(Repeat.all) }
  var upright = copy design
  upright.motifs[0] = samples.square("square", design.motifs[0].quantity, 10)

  (layout, _) =
    resumed(design, layout_file.parse(layout_file.text(scatter.toss(upright, edit rng))))
  for pose in 0..2 {
    centers = layout.placed.filter(each => each.pose == pose).map(each => each.at)
    expect 0 < centers.count(at => at.x < 100_000) < centers.size
    expect 0 < centers.count(at => at.y < 80_000) < centers.size
  }
}
