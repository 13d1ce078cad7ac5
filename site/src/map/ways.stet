// Draws a way leg by leg. It's painted before the marks and the heights, and leaves a gap for each.
import math { pi }
import ../rules/atlas { Village }
import ../rules/flight { Flight }
import ../rules/outlook { Standing }
import ../rules/timetable { Way }
import ./brush { Pen, dashed_line, line, paper }
import ./camera { Camera, Spot, polar }
import ./room { Gap, gaps_in }

// The length of each side of the arrow that ends a leg. The gaps leave room for it.
const barb = 5.0

data Stroke { from: Spot, to: Spot }

pub fn draw_ways(
  pen: Pen,
  camera: Camera,
  flight: Flight,
  standings: [Standing],
  opened: Village?,
) {
  if opened is some(village)
      and standings[Int(village)].way is some(way)
      and flight.course.way_to(village) is none {
    for strokes in legs_on_screen(camera, flight, way) { draw_leg(pen, strokes, is_hers: false) }
  }

  if flight.course is :fly(way) {
    for strokes in legs_on_screen(camera, flight, way) { draw_leg(pen, strokes, is_hers: true) }
  }
}

fn draw_leg(pen: Pen, strokes: [Stroke], is_hers: Bool) {
  last = strokes.last() else return
  (color, width) = if is_hers { ("#1f4e8c", 2.5) } else { ("rgb(31 78 140 / 0.75)", 1.75) }
  rim = if is_hers { paper } else { "rgb(243 234 214 / 0.45)" }
  for stroke in strokes {
    // Dashes start from the far end, so they stand still as she flies.
    ends = [stroke.to, stroke.from]
    line(pen, ends, rim, width + 2.0)
    if is_hers {
      line(pen, ends, color, width)
    } else {
      dashed_line(pen, ends, color, width, [5.0])
    }
  }

  back = (last.from - last.to).angle()
  arrow = [last.to + polar(back - pi / 5.0, barb), last.to, last.to + polar(back + pi / 5.0, barb)]
  line(pen, arrow, color, width)
}

// The strokes of each glide that's still to be flown.
fn legs_on_screen(camera: Camera, flight: Flight, way: Way) -> List<List<Stroke>> {
  gaps = gaps_in(camera, flight, barb)
  var from = camera.show(flight.glider().at), legs = List<List<Stroke>>()
  for leg in way.legs_left(flight.glider().tick) {
    to = camera.show(leg.end.at)
    if to != from { legs.push(strokes_between(from, to, gaps)) }
    from = to
  }

  legs
}

// What's left of a straight line once the gaps are taken out.
fn strokes_between(from: Spot, to: Spot, gaps: [Gap]) -> List<Stroke> {
  length = (to - from).length()
  ahead = (to - from) / length

  // How far along the line each gap starts and ends.
  var cuts: List<(F64, F64)> = [(length, length)]
  for gap in gaps {
    offset = gap.middle - from
    along = offset.x * ahead.x + offset.y * ahead.y
    aside = offset.x * ahead.y - offset.y * ahead.x
    if aside.abs() >= gap.radius { continue }
    half = (gap.radius * gap.radius - aside * aside).sqrt()
    if along - half < length { cuts.push((along - half, along + half)) }
  }

  cuts.sort_with((a, b) => a.0 < b.0)
  var strokes = List<Stroke>(), done = 0.0
  for (start, end) in cuts {
    if start > done {
      strokes.push(Stroke { from: from + ahead * done, to: from + ahead * start })
    }

    done = max(done, end)
  }

  strokes
}
