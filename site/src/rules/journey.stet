// One flight, and all that the pilot will remember of it.
import ./atlas { Caller, Place, Village, all_places }
import ./best_pilot { fly_for, hope_gives_a_chance, is_clear_cut, is_sure_from }
import ./geometry { Point, is_within, kilometer, meter }
import ./hope { Lifelines, are_earned, are_generous, is_cut_off, stays_cut_off }
import ./sky { Glider, Move, Sky, reaches }
import ./timetable { Way, is_on, way_is_hope }

// The radio's battery lasts for this many calls.
pub const most_calls = 3

pub data Loss { village: Village, tick: Int }

pub type Prospect = in_reach | too_low | lost

pub type Journey {
  pub readonly sky: Sky,
  pub readonly glider: Glider,
  pub readonly seen: List<Place> = [],
  pub readonly called: List<Caller> = [],
  pub readonly losses: List<Loss> = [],
  // The villages that she has made for, in order. One that she went back to is here again.
  pub readonly meant: List<Village> = [],
  lifelines: List<Lifelines>,
}
  claim @glider.height >= 0 and @called.size <= most_calls
  claim has_lifelines(@sky, @lifelines)
  claim every place: Place {
    if can_see(@glider, place.at()) { @seen.has(place) }
  }
  // A village has been mourned once if she's cut off from it, and otherwise never.
  claim every village: Village {
    times_mourned(@losses, village)
      == if is_cut_off(@sky, @lifelines[Int(village)], @glider) { 1 } else { 0 }
  }
  // Only flying moves her, or adds to what she has seen and lost.
  claim every method except [advance] {
    @sky == old @sky and @glider == old @glider and @seen == old @seen and @losses == old @losses
  }
  claim every method except [make_for] { @meant == old @meant }

spec fn has_lifelines(sky: Sky, lifelines: [Lifelines]) -> Bool {
  lifelines.size == Village.all.size and every village: Village {
    lifelines[Int(village)].goal == village.at()
      and are_generous(sky, lifelines[Int(village)])
      and are_earned(sky, lifelines[Int(village)])
  }
}

pub spec fn times_mourned(losses: [Loss], village: Village) -> Int {
  losses.count(loss => loss.village == village)
}

// How far she can make things out through the haze: 6 km, and 8 more for each kilometer of height.
pub fn sight_range(height: Int) -> Int { 6 * kilometer + 8 * meter * height }

pub spec fn can_see(glider: Glider, point: Point) -> Bool {
  is_within(point.x - glider.at.x, point.y - glider.at.y, 6 * kilometer + 8 * meter * glider.height)
}

pub fn Journey.new(sky: Sky, at: Point, height: Size) -> Journey {
  claim result.sky == sky and result.glider == Glider { at, height } and result.meant.is_empty()
  claim every place: Place { result.seen.has(place) == can_see(result.glider, place.at()) }

  glider = Glider { at, height }
  lifelines = Village.all.map(village => Lifelines(sky, village.at()))
  var seen = List<Place>(), losses = List<Loss>()
  look_around(edit seen, glider)
  mourn(edit losses, sky, lifelines, glider)
  Journey { sky, glider, seen, losses, lifelines }
}

// Flies for one tick.
pub fn Journey.advance(edit self, move: Move) {
  claim @sky == old @sky and @called == old @called
  claim @glider == @sky.fly(old @glider, move)
  claim (old @losses).is_prefix_of(@losses)
  claim every place: Place {
    @seen.has(place) == ((old @seen).has(place) or can_see(@glider, place.at()))
  }

  spec before = @glider
  @glider = @sky.fly(@glider, move)
  prove every village: Village {
    if is_cut_off(@sky, @lifelines[Int(village)], before) {
      is_cut_off(@sky, @lifelines[Int(village)], @glider)
    }
  } by {
    if before.height > 0 {
      stays_cut_off(@sky, @lifelines[Int(village)], before, @glider)
    }
  }

  look_around(edit @seen, @glider)
  mourn(edit @losses, @sky, @lifelines, @glider)
}

fn look_around(edit seen: List<Place>, glider: Glider) {
  claim every place: Place {
    seen.has(place) == ((old seen).has(place) or can_see(glider, place.at()))
  }

  range = sight_range(glider.height)
  seen.append(
    all_places().filter(place => not seen.has(place) and glider.at.is_near(place.at(), range))
  )
}

fn mourn(edit losses: List<Loss>, sky: Sky, lifelines: [Lifelines], glider: Glider) {
  proved require has_lifelines(sky, lifelines)
  claim (old losses).is_prefix_of(losses)
  claim every village: Village {
    spec before = times_mourned(old losses, village)
    times_mourned(losses, village)
      == if before == 0 and is_cut_off(sky, lifelines[Int(village)], glider) { 1 } else { before }
  }

  for done, village in Village.all {
    invariant every other: Village {
      spec before = times_mourned(old losses, other)
      spec is_new = before == 0 and is_cut_off(sky, lifelines[Int(other)], glider)
      times_mourned(losses, other) == if is_new and Int(other) < done { 1 } else { before }
    }

    if losses.any(loss => loss.village == village) { continue }
    if lifelines[Int(village)].is_lost(sky, glider) {
      losses.push(Loss { village, tick: glider.tick })
    }
  }
}

// What the map and the notebook say about a village.
pub fn Journey.prospect(self, village: Village) -> Prospect {
  claim (result == :in_reach) == reaches(@sky, @glider, village.at())

  // A village that's been mourned is never in reach, so she can never settle there.
  claim (result == :lost) == (times_mourned(@losses, village) > 0)

  // Once she's down, every village but the one that she's in has had its one line.
  claim if @glider.height == 0 {
    times_mourned(@losses, village) == if @glider.at == village.at() { 0 } else { 1 }
  }

  if @sky.is_in_reach(@glider, village.at()) { return :in_reach }
  if @losses.any(loss => loss.village == village) { :lost } else { :too_low }
}

// Whether flying her best brings a village into reach, if she's first given some extra height. It
// flies every tick, so it's for claims and tests, and not for the page.
pub fn Journey.can_get_to(self, village: Village, extra_height: Size = 0) -> Bool {
  spec is_open = is_clear_cut(@sky, village.at()) and times_mourned(@losses, village) == 0

  // Mourning is never more than 4 m of height late.
  claim if is_open and extra_height == 4 and @glider.height <= 1_000_000 { result }

  // It isn't late at all, unless rounding decides her very next glide.
  claim if is_open
      and extra_height == 0
      and is_sure_from(@sky, @glider.at, @glider.height, village.at()) {
    result
  }

  lines = @lifelines[Int(village)]
  start = Glider { ..@glider, height: @glider.height + extra_height }
  proof if is_open { hope_gives_a_chance(@sky, lines, @glider, start) }
  @sky.is_in_reach(fly_for(@sky, lines, start), village.at())
}

// A village that she has a way to hasn't been mourned.
pub proof fn way_means_open(journey: Journey, way: Way) {
  require is_on(journey.sky, journey.glider, way)
  claim times_mourned(journey.losses, way.village) == 0

  way_is_hope(journey.sky, journey.lifelines[Int(way.village)], journey.glider, way)
}

pub fn Journey.make_for(edit self, village: Village) {
  if @meant.last() != village { @meant.push(village) }
}

// The last village that she made for, leaving aside the one that she settled in.
pub fn Journey.meant_instead(self) -> Village? {
  claim result == @meant.filter(it => not (@glider.height == 0 and @glider.at == it.at())).last()
  claim if result is some(village) { @meant.has(village) and @settled_in() != village }

  @meant.last_where(village => @settled_in() != village)
}

pub fn Journey.has_seen(self, place: Place) -> Bool { @seen.has(place) }

// The village that she has come down in. It's none in the air, and in open country.
pub fn Journey.settled_in(self) -> Village? {
  claim every village: Village {
    (result == village) == (@glider.height == 0 and @glider.at == village.at())
  }

  claim if result is some(village) { @seen.has(:village(village)) }

  if @glider.is_flying() { return none }
  Village.all.first_where(village => village.at() == @glider.at)
}

pub fn Journey.can_call(self, caller: Caller) -> Bool {
  @glider.is_flying()
    and @called.size < most_calls
    and not @called.has(caller)
    and caller.is_heard_at(@glider.at)
}

// Returns false if the call can't be made.
pub fn Journey.call(edit self, caller: Caller) -> Bool {
  claim @called == if result { old @called + [caller] } else { old @called }

  if not @can_call(caller) { return false }
  @called.push(caller)
  true
}
