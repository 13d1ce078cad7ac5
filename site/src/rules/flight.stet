// The pilot's choices, and how each turns into a move for every tick.
import ./atlas { Caller, Village }
import ./bearings { bearing_to, edge_along }
import ./charting { charted_thermals, feel_around, felt_thermal, is_charted }
import ./day { Day }
import ./geometry { Point }
import ./journey { Journey }
import ./sky { Glider, Move, Thermal, are_apart, reaches, stand_apart }
import ./storks { has_shown }
import ./timetable { Way, is_on, stays_on }
import ./wayfinder { Survey }

// Her track is kept as one point for so many ticks.
const track_spacing = 8

pub type Course = press_on(Point) | circle(Point) | follow(flock: Int) | land(Village) | fly(Way)

// Her move for the next tick. It goes by nothing that she has seen, felt or been told.
pub fn Course.move(self, day: Day, glider: Glider) -> Move {
  destination = @destination(day, glider)
  match self {
    :fly(way) => way.move(glider.tick)
    :land(_) => if glider.at == destination { :descend } else { :toward(destination) }
    else => if glider.at == destination { :circle } else { :toward(destination) }
  }
}

fn Course.destination(self, day: Day, glider: Glider) -> Point {
  match self {
    :press_on(point) | :circle(point) => point
    :land(village) => village.at()
    :follow(flock) => day.flocks[flock].lead(day.sky, glider)?.at else glider.at
    :fly(way) => way.leg_at(glider.tick)?.end.at else glider.at
  }
}

// The way that she's flying, if it's to this village.
pub fn Course.way_to(self, village: Village) -> Way? {
  if self is :fly(way) and way.village == village { way } else { none }
}

// The village that she has chosen, with a way there or without.
fn Course.village(self) -> Village? {
  claim every village: Village {
    (result == village) == (self == :land(village) or @way_to(village) is not none)
  }

  match self {
    :land(village) => village
    :fly(way) => way.village
    :press_on(_) | :circle(_) | :follow(_) => none
  }
}

pub fn Course.is_bound_for(self, village: Village) -> Bool { @village() == village }

pub type Flight {
  pub readonly day: Day,
  pub readonly journey: Journey,
  pub readonly course: Course,
  // The direction that she last moved in over the ground, in radians clockwise from east.
  pub readonly bearing: F64 = 0.0,
  pub readonly track: List<Point>,
  // The thermals that she has come near enough to feel.
  pub readonly felt: List<Thermal>,
}
  claim @journey.sky == @day.sky and are_apart(@day.sky.thermals)
  // If she's flying a way, she's where its timetable has her, and its thermals are on her map.
  claim if @course is :fly(way) {
    is_on(@day.sky, @journey.glider, way) and every leg in way.legs {
      if leg.thermal is some(thermal) {
        is_charted(@day, @journey.called, @felt, @journey.glider.tick, thermal)
      }
    }
  }
  // Only the pilot's five choices change her course, and only time moves her.
  claim every method except [follow_storks, circle, circle_at, land_at, press_on] {
    @course == old @course
  }
  claim every method except [tick] { @journey.glider == old @journey.glider }
  // No village comes into her mind but by being chosen, and only flying on a choice makes it count.
  claim every method except [land_at] {
    every village: Village {
      if has_in_mind(self, village) { has_in_mind(old self, village) }
    }
  }
  claim every method except [tick] { @journey.meant == old @journey.meant }
  // Nothing changes the weather, or takes back a loss.
  claim every method {
    identical(@day, old @day) and (old @journey.losses).is_prefix_of(@journey.losses)
  }

// Whether she's making for a village, or remembers having done so.
spec fn has_in_mind(flight: Flight, village: Village) -> Bool {
  flight.course.is_bound_for(village) or flight.journey.meant.has(village)
}

// She starts out behind the first flock.
pub fn Flight.new(take day: Day) -> Flight {
  require stand_apart(day.sky.thermals)
  claim every village: Village { not has_in_mind(result, village) }

  journey = day.take_off()
  var felt = List<Thermal>()
  feel_around(edit felt, day.sky, journey.glider)
  Flight { track: [journey.glider.at], day, journey, course: :follow(0), felt }
}

pub fn Flight.glider(self) -> Glider { @journey.glider }

pub fn Flight.tick(edit self) {
  // If she makes for a village that's in reach, it stays in reach while her height runs out. With
  // no height left, the only place in reach is the one that she's standing in.
  claim if old @course is :land(village)
      and reaches(old @journey.sky, old @journey.glider, village.at()) {
    reaches(@journey.sky, @journey.glider, village.at())
      and @journey.glider.height <= max(old @journey.glider.height - 1, 0)
  }

  claim @course == old @course and @journey.sky == old @journey.sky
  claim @journey.glider
    == @day.sky.fly(old @journey.glider, @course.move(@day, old @journey.glider))

  // A tick in the air makes the village that she's bound for the last that she meant to land at.
  spec was_meant = old @journey.meant
  claim if old @journey.glider.height > 0 and @course.village() is some(village) {
    @journey.meant == if was_meant.last() == village { was_meant } else { was_meant + [village] }
  } else {
    @journey.meant == was_meant
  }

  before = @glider()
  if not before.is_flying() { return }
  proof if @course is :fly(way) { stays_on(@day.sky, before, way) }

  // The storks' trail only grows.
  prove every flock in @day.flocks {
    every thermal: Thermal {
      if has_shown(flock, thermal, before.tick) { has_shown(flock, thermal, before.tick + 1) }
    }
  }

  // A choice counts only once she has flown on it, so one that's undone in a pause leaves no trace.
  if @course.village() is some(village) { @journey.make_for(village) }
  @journey.advance(@next_move())

  now = @glider()
  feel_around(edit @felt, @day.sky, now)
  if now.at != before.at { @bearing = bearing_to(before.at, now.at) }
  if now.tick % track_spacing == 0 and @track.last() != now.at { @track.push(now.at) }
}

pub fn Flight.next_move(self) -> Move { @course.move(@day, @glider()) }

// The point that she's making for, or circling over.
pub fn Flight.destination(self) -> Point { @course.destination(@day, @glider()) }

pub fn Flight.lead_of(self, flock: Int) -> Thermal? { @day.flocks[flock].lead(@day.sky, @glider()) }

// The nearest flock that she could follow from here.
pub fn Flight.flock_to_follow(self) -> Int? {
  glider = @glider()
  List
    .filled_by(@day.flocks.size, flock => Int(flock))
    .filter(flock => not @day.flocks[flock].has_gone(glider.tick) and @lead_of(flock) is not none)
    .min_by(flock => @day.sky.cost(glider.at, @day.flocks[flock].at(glider.tick)))
}

pub fn Flight.follow_storks(edit self) {
  if @flock_to_follow() is some(flock) { @course = :follow(flock) }
}

// Circles in the thermal that she can feel, or else where she is.
pub fn Flight.circle(edit self) {
  @course = :circle(felt_thermal(@day.sky, @glider())?.at else @glider().at)
}

pub fn Flight.circle_at(edit self, point: Point) {
  claim @course == :circle(point)

  @course = :circle(point)
}

// She takes the quickest way there. If it's in reach, or she knows of no way, she makes straight
// for it.
pub fn Flight.land_at(edit self, village: Village) {
  claim @course.is_bound_for(village)
  claim every other: Village {
    if other != village and has_in_mind(self, other) { has_in_mind(old self, other) }
  }

  claim if reaches(@journey.sky, @journey.glider, village.at()) { @course == :land(village) }

  // Out of reach, it's the survey's way, unless she was on one there that's no later.
  claim if not reaches(@journey.sky, @journey.glider, village.at()) {
    @course == match ((old @course).way_to(village), (old self).survey().way_to(village)) {
      (some(hers), some(found)) => :fly(if found.lands() < hers.lands() { found } else { hers })
      (some(way), none) | (none, some(way)) => :fly(way)
      (none, none) => :land(village)
    }
  }

  if @day.sky.is_in_reach(@glider(), village.at()) {
    @course = :land(village)
    return
  }

  // The search may be a tick or two out, and choosing again should never make her later.
  ways = [@course.way_to(village), @survey().way_to(village)].filter_map(it => it)
  @course = if ways.min_by(it => it.lands()) is some(way) { :fly(way) } else { :land(village) }
}

// Flies straight on in a direction, as far as the edge of the map.
pub fn Flight.press_on(edit self, bearing: F64) {
  @bearing = bearing
  @course = :press_on(edge_along(@glider().at, bearing))
}

pub fn Flight.call(edit self, caller: Caller) -> Bool { @journey.call(caller) }

pub fn Flight.known_thermals(self) -> List<Thermal> {
  charted_thermals(@day, @journey.called, @felt, @glider().tick)
}

pub fn Flight.survey(self) -> Survey { Survey(@day.sky, @known_thermals(), @glider()) }

// The thermal that's cheapest to glide to, or the next cheapest after the one that she has chosen.
pub fn Flight.next_thermal(self) -> Thermal? {
  known = @known_thermals().sorted_by(it => @day.sky.cost(@glider().at, it.at))
  chosen = known.find_where(it => @course == :circle(it.at)) else return known.first()
  known[(chosen + 1) % known.size]
}
