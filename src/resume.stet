// Starts from a saved layout: decides which of its copies stay, and tosses in what's missing.
import random { Rng }
import ./design { Design }
import ./layout { Layout, Placement }
import ./layout_file { Entry }
import ./scatter
import ./taking_order

pub table Reason       | text: Str {
  not_in_design        | "not in the design"
  rotation_not_allowed | "rotation not allowed"
  over_quantity        | "over the quantity"
  rotation_full        | "rotation is full"  // This is only for a pin, since a loose copy is turned.
  no_room              | "no room"
}

// A copy that can't stay. Copies are numbered from 1, in file order.
pub data Misfit { number: Int, motif: Text, reason: Reason }

pub fn Misfit.describe(self) -> Text { "Copy {@number} ({@motif}): {@reason.text}" }

// A loose copy that stayed, but was turned because its own rotation was full.
pub data Turn { number: Int, motif: Text, degrees: F64 }

pub fn Turn.describe(self) -> Text { "Copy {@number} ({@motif}): turned to {@degrees}" }

// What became of the file's copies. Those that were set aside are in file order.
pub data Account { pinned: Int, loose: Int, set_aside: List<Misfit>, turned: List<Turn> = [] }

// The placement is of the entry's motif, where the entry puts it, and turned as the entry turns it.
spec fn is_as_given(design: Design, placement: Placement, entry: Entry) -> Bool {
  placement.motif < design.motifs.size
    and design.motifs[placement.motif].name == entry.motif
    and design.motifs[placement.motif].pose_at(entry.rotation) == placement.pose
    and placement.at == design.tile.wrap(entry.center())
    and placement.is_pinned == entry.pinned
}

// The entry is loose and its rotation is full. The placement differs from it only in its pose,
// before which every one is full.
spec fn is_rightly_turned(layout: Layout, placement: Placement, entry: Entry) -> Bool {
  motif = placement.motif
  not entry.pinned
    and motif < layout.design.motifs.size
    and placement.pose < layout.design.motifs[motif].poses.size
    and layout.design.motifs[motif].pose_at(entry.rotation) is some(given)
    and is_as_given(layout.design, Placement { ..placement, pose: given }, entry)
    and layout.is_full(motif, given)
    and every earlier in 0..placement.pose { layout.is_full(motif, earlier) }
}

pub spec fn honors_pins(layout: Layout, entries: [Entry]) -> Bool {
  every entry in entries {
    not entry.pinned or any each in layout.placed { is_as_given(layout.design, each, entry) }
  }
}

// Fails with the first pinned copy that can't stay.
pub fn fill_around(design: Design, entries: [Entry], edit rng: Rng) -> (Layout, Account) {
  claim if succeeds {
    identical(result.0.design, design) and honors_pins(result.0, entries)
  }

  var layout = with_pins(design, entries)
  pinned = layout.placed.size

  var stayed = List<(Size, Placement, Bool)>(), set_aside = List<Misfit>()
  for index in taking_order.loose_in_order(design, entries) {
    match admit(edit layout, entries[index]) {
      :stays(placement, is_turned) => stayed.push((index, placement, is_turned))
      :cannot_stay(reason) => set_aside.push(misfit(entries, index, reason))
    }
  }

  scatter.fill(edit layout, edit rng)

  // A copy that gave way can't have landed where it was, since a larger one is there now.
  var loose = 0, turned = List<Turn>()
  for (index, placement, is_turned) in stayed {
    if layout.placed.has(placement) {
      loose += 1
      if is_turned {
        degrees = design.motifs[placement.motif].poses[placement.pose].degrees
        turned.push(Turn { number: index + 1, motif: entries[index].motif, degrees })
      }
    } else {
      set_aside.push(misfit(entries, index, :no_room))
    }
  }

  set_aside.sort_by(each => each.number)
  (layout, Account { pinned, loose, set_aside, turned })
}

fn with_pins(design: Design, entries: [Entry]) -> Layout {
  claim if succeeds {
    identical(result.design, design) and honors_pins(result, entries)
  }

  var layout = Layout(design)
  for index, entry in entries {
    if entry.pinned and admit(edit layout, entry) is :cannot_stay(reason) {
      fail misfit(entries, index, reason)
    }
  }

  layout
}

fn misfit(entries: [Entry], index: Size, reason: Reason) -> Misfit {
  Misfit { number: index + 1, motif: entries[index].motif, reason }
}

type Verdict = stays(Placement, is_turned: Bool) | cannot_stay(Reason)

// Places a copy just as it's given, or turned if it's loose and its rotation is full. Or else it
// gives the first reason why the copy can't stay.
fn admit(edit layout: Layout, entry: Entry) -> Verdict {
  claim identical(layout.design, (old layout).design)
  claim match result {
    :stays(placement, is_turned) => layout.placed == (old layout).placed + [placement]
      and (is_turned or is_as_given(layout.design, placement, entry))
      and (not is_turned or is_rightly_turned(old layout, placement, entry))
    :cannot_stay(_) => identical(layout, old layout)
  }

  motif = layout.design.motif_named(entry.motif) else return :cannot_stay(:not_in_design)
  given = layout.design.motifs[motif].pose_at(entry.rotation)
    else return :cannot_stay(:rotation_not_allowed)
  if layout.unplaced[motif] == 0 { return :cannot_stay(:over_quantity) }

  // The motif has a copy that's unplaced, so its rotations can't all be full.
  is_full = layout.is_full(motif, given)
  if is_full and entry.pinned { return :cannot_stay(:rotation_full) }
  pose = if is_full { layout.open_poses(motif)[0] } else { given }
  if not layout.place(motif, pose, entry.center(), entry.pinned) { return :cannot_stay(:no_room) }
  :stays(layout.placed[layout.placed.size - 1], is_turned: is_full)
}
