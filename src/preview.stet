// A length of the fabric with its flaws and pins marked, as SVG. The fabric's unit is a millimeter.
import markup
import ./drawing
import ./flaw { Band, Category, Flaw }
import ./geometry { Bounds, Point, mm, origin }
import ./report
import ./survey { Survey }
import ./tile { Tile }

// The page is measured in pixels.
const page_width = 1600
const margin = 30
const legend_height = 100
const swatch_side = page_width - 2 * margin

table ink(category: Category) -> Str {
  :holes   => "#e6007e"
  :lanes   => "#00a0e9"
  :clumps  => "#8f3bff"
  :stripes => "#ff8a00"
}

// Something that's drawn once for each repeat. It may reach several tiles from its own.
type Stamp { art: Html, bounds: Bounds }

// Draws `repeats` tiles across and as many down.
pub fn draw(survey: Survey, repeats: Int) -> Html {
  require repeats >= 1

  design = survey.layout.design
  bolt = Bounds {
    left: 0,
    top: 0,
    right: repeats * design.tile.width,
    bottom: repeats * design.tile.height,
  }

  longest = max(bolt.right, bolt.bottom)
  pixel = longest.ceil_div(swatch_side)
  (width, height) =
    ((swatch_side * bolt.right).ceil_div(longest), (swatch_side * bolt.bottom).ceil_div(longest))
  page_height = legend_height + height + margin

  motifs = survey.layout.placed.map(placement => Stamp {
    art: drawing.motif(survey.layout, placement, origin),
    bounds: placement.outline(design).bounds.moved(placement.at),
  })

  marks = survey.flaws.map(each => mark(survey, each, pixel))
  pins = survey.layout.placed.filter(each => each.is_pinned).map(each => pin(each.at, pixel))

  """
    <svg xmlns='http://www.w3.org/2000/svg' width='{page_width}' height='{page_height}' viewBox='0 0 {page_width} {page_height}'>
    <rect width='{page_width}' height='{page_height}' fill='#fff'/>
    {legend(survey)}
    <svg x='{margin}' y='{legend_height}' width='{width}' height='{height}' viewBox='0 0 {mm(bolt.right)} {mm(bolt.bottom)}'>
    <rect width='{mm(bolt.right)}' height='{mm(bolt.bottom)}' fill='{design.background}'/>
    {layer(:motifs, motifs, design.tile, bolt)}
    {layer(:flaws, marks, design.tile, bolt)}{layer(:pins, pins, design.tile, bolt)}
    {frame(design.tile, (repeats - 1) / 2, pixel)}
    </svg>
    </svg>

    """
}

// This stands in for the preview while the tile is being replaced.
pub fn unfinished() -> Html {
  """
    <svg xmlns='http://www.w3.org/2000/svg' width='{page_width}' height='{legend_height}'>
    <text x='{margin}' y='44' font-family='sans-serif' font-size='26'>The last run didn't finish saving, so there's no preview. Run it again.</text>
    </svg>

    """
}

// Outlines the tile that's `index` tiles across and down.
fn frame(tile: Tile, index: Int, pixel: Int) -> Html {
  (x, y) = (index * tile.width, index * tile.height + index % 2 * tile.drop())
  """
    <rect x='{mm(x)}' y='{mm(y)}' width='{mm(tile.width)}' height='{mm(tile.height)}'
      fill='none' stroke='#888' stroke-width='{mm(pixel)}'/>
    """
}

type Layer = motifs | flaws | pins

fn layer(name: Layer, stamps: [Stamp], tile: Tile, bolt: Bounds) -> Html {
  if stamps.is_empty() { return "" }
  whole = combined(stamps)
  var uses = List<Html>()
  for shift in tile.shifts_to_meet(whole.bounds, bolt) {
    uses.push("<use href='#{name}' x='{mm(shift.x)}' y='{mm(shift.y)}'/>\n")
  }

  "<defs><g id='{name}'>\n{whole.art}</g></defs>\n<g>\n{uses}</g>"
}

fn mark(survey: Survey, found: Flaw, pixel: Int) -> Stamp {
  parts: List<Stamp> = match found.kind {
    :hole(hole) => [disc(hole.center, hole.radius)]
    :lane(band) => [lane(band, survey.inspector.gauge.spacing)]
    :stripe(twins, band) => [dashes(band, pixel)]
      + twins.members.map(index => disc(survey.layout.placed[index].at, 6 * pixel))
    :clump(twins, links) => links.map(link => line(link.from, link.to, 3 * pixel, 1.0))
      + twins.members.map(index => disc(survey.layout.placed[index].at, 6 * pixel))
  }

  color = ink(found.category())

  // A flaw that's barely over its limit gets a faint mark.
  opacity = F64(min(40 + found.severity, 100)) / 100.0
  whole = combined(parts)
  art: Html = """
    <g class='{found.category()}' opacity='{opacity}'
      fill='{color}' fill-opacity='0.2' stroke='{color}' stroke-width='{mm(2 * pixel)}'>
    <title>{report.describe(survey, found)}</title>
    {whole.art}</g>

    """
  Stamp { art, bounds: whole.bounds }
}

// It's black with a white rim, so that it shows on any color.
fn pin(center: Point, pixel: Int) -> Stamp {
  head = disc(center, 5 * pixel)
  Stamp {
    art: "<g class='pin' fill='#000' stroke='#fff' stroke-width='{mm(2 * pixel)}'>{head.art}</g>\n",
    bounds: head.bounds.grown(pixel),
  }
}

fn combined(stamps: [Stamp]) -> Stamp {
  require stamps.size > 0

  var bounds = stamps[0].bounds
  for stamp in stamps { bounds = bounds.joined(stamp.bounds) }
  Stamp { art: "{stamps.map(stamp => stamp.art)}", bounds }
}

fn disc(center: Point, radius: Int) -> Stamp {
  Stamp {
    art: "<circle cx='{mm(center.x)}' cy='{mm(center.y)}' r='{mm(radius)}'/>\n",
    bounds: Bounds.around([center]).grown(radius),
  }
}

// Only a blank tile has lanes that are over two spacings wide, as when its clearance dwarfs it.
// Their nearer repeats cover the bolt, so the millions that reach it from farther off are left out.
fn lane(band: Band, spacing: Int) -> Stamp {
  Stamp {
    ..line(band.from, band.to, band.width, 0.3),
    bounds: Bounds.around([band.from, band.to]).grown(min(band.width, 2 * spacing)),
  }
}

// A stripe runs over motifs, and a few that were filled in would hide the print.
fn dashes(band: Band, pixel: Int) -> Stamp {
  center = line(band.from, band.to, 2 * pixel, 0.9)
  Stamp { ..center, art: "<g stroke-dasharray='{mm(10 * pixel)} {mm(6 * pixel)}'>{center.art}</g>" }
}

fn line(from: Point, to: Point, width: Int, opacity: F64) -> Stamp {
  path = "M{mm(from.x)},{mm(from.y)} L{mm(to.x)},{mm(to.y)}"
  Stamp {
    art: "<path d='{path}' stroke-width='{mm(width)}' stroke-opacity='{opacity}'/>\n",
    bounds: Bounds.around([from, to]).grown(width),
  }
}

fn legend(survey: Survey) -> Html {
  var keys = List<Html>()
  for index, category in Category.all {
    x = margin + 250 * index
    keys.push("""
      <rect x='{x}' y='64' width='18' height='18' rx='4' fill='{ink(category)}'/>
      <text x='{x + 26}' y='80'>{category.title}: {survey.count(category)}</text>

      """)
  }

  pins = survey.layout.placed.count(each => each.is_pinned)
  if pins > 0 {
    x = margin + 250 * keys.size
    keys.push("""
      <circle cx='{x + 9}' cy='73' r='5' fill='#000'/>
      <text x='{x + 26}' y='80'>Pinned: {pins}</text>

      """)
  }

  tile = survey.layout.design.tile
  heading =
    "{mm(tile.width)} × {mm(tile.height)} mm {tile.repeat.title} repeat, flaw score {survey.score}"
  """
    <g font-family='sans-serif' font-size='18' fill='#333'>
    <text x='{margin}' y='44' font-size='26'>{heading}</text>
    {keys}</g>
    """
}
