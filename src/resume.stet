// Starts from a saved layout: decides which of its copies stay, and tosses in what's missing.
import random { Rng }
import ./design { Design }
import ./layout { Layout, Placement }
import ./layout_file { Entry }
import ./scatter
import ./taking_order

pub table Reason       | text: Str {
  not_in_design        | "not in the design"
  rotation_not_allowed | "rotation not allowed"
  over_quantity        | "over the quantity"
  rotation_full        | "rotation is full"  // This is only for a pin, since a loose copy is turned.
  no_room              | "no room"
}

pub type Fate =
  | stays(Placement)
  | turned(Placement, degrees: F64)  // It stays, but its own rotation was full.
  | cannot_stay(Reason)

// What became of one copy. Copies are numbered from 1, in file order.
pub data Verdict { number: Int, motif: Text, fate: Fate }

pub fn Verdict.describe(self) -> Text {
  outcome: Text = match @fate {
    :stays(_) => "stays"
    :turned(_, degrees) => "turned to {degrees}"
    :cannot_stay(reason) => reason.text
  }

  "Copy {@number} ({@motif}): {outcome}"
}

// What became of the file's copies. Every pin stayed, and each loose copy has a verdict, in file
// order.
pub data Account { pinned: Int, loose: List<Verdict> }

pub fn Account.set_aside(self) -> List<Verdict> {
  @loose.filter(each => each.fate is :cannot_stay(_))
}

// The placement is of the entry's motif, where the entry puts it, and turned as the entry turns it.
spec fn is_as_given(design: Design, placement: Placement, entry: Entry) -> Bool {
  placement.motif < design.motifs.size
    and design.motifs[placement.motif].name == entry.motif
    and design.motifs[placement.motif].pose_at(entry.rotation) == placement.pose
    and placement.at == design.tile.wrap(entry.center())
    and placement.is_pinned == entry.pinned
}

// The entry is loose and its rotation is full. The placement differs from it only in its pose,
// before which every one is full.
spec fn is_rightly_turned(layout: Layout, placement: Placement, entry: Entry) -> Bool {
  motif = placement.motif
  not entry.pinned
    and motif < layout.design.motifs.size
    and placement.pose < layout.design.motifs[motif].poses.size
    and layout.design.motifs[motif].pose_at(entry.rotation) is some(given)
    and is_as_given(layout.design, Placement { ..placement, pose: given }, entry)
    and layout.is_full(motif, given)
    and every earlier in 0..placement.pose { layout.is_full(motif, earlier) }
}

pub spec fn honors_pins(layout: Layout, entries: [Entry]) -> Bool {
  every entry in entries {
    not entry.pinned or any each in layout.placed { is_as_given(layout.design, each, entry) }
  }
}

// Fails with the verdict on the first pinned copy that can't stay.
pub fn fill_around(design: Design, entries: [Entry], edit rng: Rng) -> (Layout, Account) {
  claim if succeeds {
    identical(result.0.design, design) and honors_pins(result.0, entries)
  }

  var layout = with_pins(design, entries)
  pinned = layout.placed.size
  var loose = admit_loose(edit layout, entries)
  scatter.fill(edit layout, edit rng)
  set_aside_displaced(edit loose, layout)
  (layout, Account { pinned, loose })
}

fn with_pins(design: Design, entries: [Entry]) -> Layout {
  claim if succeeds {
    identical(result.design, design) and honors_pins(result, entries)
  }

  var layout = Layout(design)
  for index, entry in entries {
    if not entry.pinned { continue }
    fate = admit(edit layout, entry)
    if fate is :cannot_stay(_) { fail verdict_on(entries, index, fate) }
  }

  layout
}

// Returns the verdicts in file order.
fn admit_loose(edit layout: Layout, entries: [Entry]) -> List<Verdict> {
  claim layout.keeps_pins_of(old layout)

  var verdicts = List<Verdict>()
  for index in taking_order.loose_in_order(layout.design, entries) {
    verdicts.push(verdict_on(entries, index, admit(edit layout, entries[index])))
  }

  verdicts.sort_by_int(each => each.number)
  verdicts
}

// A copy that gave way in the toss can't have landed where it was, since a larger one is there now.
fn set_aside_displaced(edit verdicts: [Verdict], tossed: Layout) {
  for edit verdict in verdicts {
    has_given_way = match verdict.fate {
      :stays(placement) | :turned(placement, _) => not tossed.placed.has(placement)
      :cannot_stay(_) => false
    }

    if has_given_way { verdict.fate = :cannot_stay(:no_room) }
  }
}

fn verdict_on(entries: [Entry], index: Size, fate: Fate) -> Verdict {
  Verdict { number: index + 1, motif: entries[index].motif, fate }
}

// Places a copy just as it's given, or turned if it's loose and its rotation is full. Or else it
// gives the first reason why the copy can't stay.
fn admit(edit layout: Layout, entry: Entry) -> Fate {
  claim identical(layout.design, (old layout).design)
  claim match result {
    :stays(placement) => layout.placed == (old layout).placed + [placement]
      and is_as_given(layout.design, placement, entry)
    :turned(placement, _) => layout.placed == (old layout).placed + [placement]
      and is_rightly_turned(old layout, placement, entry)
    :cannot_stay(_) => identical(layout, old layout)
  }

  motif = layout.design.motif_named(entry.motif) else return :cannot_stay(:not_in_design)
  given = layout.design.motifs[motif].pose_at(entry.rotation)
    else return :cannot_stay(:rotation_not_allowed)
  if layout.unplaced[motif] == 0 { return :cannot_stay(:over_quantity) }

  // The motif has a copy that's unplaced, so its rotations can't all be full.
  is_full = layout.is_full(motif, given)
  if is_full and entry.pinned { return :cannot_stay(:rotation_full) }
  pose = if is_full { layout.open_poses(motif)[0] } else { given }
  if not layout.place(motif, pose, entry.center(), entry.pinned) { return :cannot_stay(:no_room) }
  placement = layout.placed[layout.placed.size - 1]
  if not is_full { return :stays(placement) }
  :turned(placement, degrees: layout.design.motifs[motif].poses[pose].degrees)
}
