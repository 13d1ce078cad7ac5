// A way to a village, as a timetable of glides and climbs. Each leg ends at a set tick, so the
// clock alone says which one she's on.
import ./atlas { Village }
import ./sky { Glider, Move, Thermal }

// She circles in `thermal`, or with none she glides, until she's as `end` says.
pub data Leg { thermal: Thermal?, end: Glider }

// The last leg ends on the ground, in the village.
pub data Way { village: Village, legs: List<Leg> } where not legs.is_empty()

// The tick at which she's down.
pub fn Way.lands(self) -> Int { @legs[@legs.size - 1].end.tick }

pub fn Way.leg_at(self, tick: Int) -> Leg? { @legs.first_where(leg => tick < leg.end.tick) }

// The legs that she hasn't finished.
pub fn Way.legs_left(self, tick: Int) -> List<Leg> { @legs.filter(leg => tick < leg.end.tick) }

pub fn Way.climbs_left(self, tick: Int) -> Int {
  @legs_left(tick).count(leg => leg.thermal is not none)
}

pub fn Leg.move(self) -> Move { if @thermal is none { :toward(@end.at) } else { :circle } }
