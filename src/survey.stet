// A layout with all of its flaws, and their score.
import ./design { Design }
import ./direction { Direction }
import ./flaw { Category, Flaw, Gauge }
import ./holes { Reading }
import ./lanes { Stretch }
import ./layout { Layout, Placement }
import ./twins

// This stays the same from one repair to the next, so that their scores can be compared.
pub type Inspector {
  pub readonly gauge: Gauge,
  holes: holes.Finder,
  lanes: lanes.Finder,
  directions: List<Direction>,
}
  claim @lanes.width == @gauge.lane_width

pub fn Inspector.suited_to(layout: Layout) -> Inspector {
  (tile, gauge) = (layout.design.tile, Gauge.of(layout))
  Inspector {
    gauge,
    holes: holes.Finder(tile, gauge),
    lanes: lanes.Finder(tile, gauge),
    directions: direction.all(tile),
  }
}

fn Inspector.readings(self, design: Design, placement: Placement) -> List<Reading> {
  @holes.readings(placement.outline(design), placement.at)
}

fn Inspector.blocked(self, design: Design, placement: Placement) -> List<Stretch> {
  @lanes.blocked_by(placement.outline(design), placement.at)
}

fn Inspector.flaws(
  self,
  layout: Layout,
  readings: [List<Reading>],
  blocked: [List<Stretch>],
) -> List<Flaw> {
  @holes.find(readings) + @lanes.find(blocked) + @twin_flaws(layout)
}

fn Inspector.twin_flaws(self, layout: Layout) -> List<Flaw> {
  twins.find(layout, @gauge, @directions)
}

pub type Survey {
  pub readonly layout: Layout,
  pub readonly inspector: Inspector,
  pub readonly flaws: List<Flaw>,
  pub readonly score: Int,
  // These are kept for each placed motif, so that a repair only measures those that it moves.
  readings: List<List<Reading>>,
  blocked: List<List<Stretch>>,
}
  // Nothing that's kept is out of date, so the flaws are this layout's.
  claim @readings.size == @layout.placed.size and @blocked.size == @layout.placed.size
  claim every index, placement in @layout.placed {
    @readings[index] == @inspector.readings(@layout.design, placement)
      and @blocked[index] == @inspector.blocked(@layout.design, placement)
  }
  claim @flaws == @inspector.flaws(@layout, @readings, @blocked)
  // main.run relies on this to claim that every lane on the preview is wider than the clearance.
  claim every found in @flaws { found.suits_lane_width(@inspector.gauge.lane_width) }
  claim @score == @flaws.sum(each => each.severity)

pub fn Survey.new(take layout: Layout, inspector: Inspector) -> Survey {
  claim identical(result.layout, old layout)

  readings = layout.placed.map(placement => inspector.readings(layout.design, placement))
  blocked = layout.placed.map(placement => inspector.blocked(layout.design, placement))
  flaws = inspector.flaws(layout, readings, blocked)
  Survey { layout, inspector, flaws, score: total(flaws), readings, blocked }
}

pub fn Survey.of(layout: Layout) -> Survey { Survey(layout, Inspector.suited_to(layout)) }

// Surveys another layout of the same design, or returns none if that scores no lower.
pub fn Survey.bettered_by(self, take layout: Layout) -> Survey? {
  proved require identical(layout.design, @layout.design)
  claim if result is some(better) {
    identical(better.layout, old layout)
      and identical(better.inspector, @inspector)
      and better.score < @score
  }

  // Most repairs fail on their twins or their holes alone. More flaws can only add to the score, so
  // it's tested after each kind, which saves finding the rest.
  twin_flaws = @inspector.twin_flaws(layout)
  if total(twin_flaws) >= @score { return none }

  (readings, blocked) = @measurements_of(layout)
  hole_flaws = @inspector.holes.find(readings)
  if total(twin_flaws) + total(hole_flaws) >= @score { return none }

  flaws = hole_flaws + @inspector.lanes.find(blocked) + twin_flaws
  score = total(flaws)
  if score >= @score { return none }
  Survey { layout, inspector: @inspector, flaws, score, readings, blocked }
}

// Measures the copies of another layout, and reuses the measurements of those that stayed put.
fn Survey.measurements_of(self, layout: Layout) -> (List<List<Reading>>, List<List<Stretch>>) {
  proved require identical(layout.design, @layout.design)
  claim result.0.size == layout.placed.size and result.1.size == layout.placed.size
  claim every index, placement in layout.placed {
    result.0[index] == @inspector.readings(layout.design, placement)
      and result.1[index] == @inspector.blocked(layout.design, placement)
  }

  var readings = List<List<Reading>>(), blocked = List<List<Stretch>>()
  for index, placement in layout.placed {
    if @index_of(placement, likeliest: index) is some(earlier) {
      readings.push(@readings[earlier])
      blocked.push(@blocked[earlier])
    } else {
      readings.push(@inspector.readings(layout.design, placement))
      blocked.push(@inspector.blocked(layout.design, placement))
    }
  }

  (readings, blocked)
}

// A repair leaves most copies at their old indexes, so looking there first saves a search for each.
// The search is for the few that took a lifted copy's index.
fn Survey.index_of(self, placement: Placement, likeliest: Size) -> Int? {
  if @layout.placed.get(likeliest) == placement { return likeliest }
  @layout.placed.find(placement)
}

fn total(flaws: [Flaw]) -> Int { flaws.sum(each => each.severity) }

pub fn Survey.count(self, category: Category) -> Int {
  @flaws.count(each => each.category() == category)
}
