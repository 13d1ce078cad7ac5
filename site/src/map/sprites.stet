// The little pictures on the map. Each is drawn in pixels round the origin, and a flyer faces east.
// room.stet has the room that a place or a cloud takes, which has to follow its size.
import browser
import math { tau }
import ../rules/atlas { Sight }
import ./brush { Pen, disc, glow, ink, line, oval, placed, ring, shape, xy }
import ./camera { polar }

const roof = "#b4472f"
const wall = "#fbf4e2"
const shadow = "rgb(40 45 40 / 0.25)"

const wings =
  "M3.5 0L3 -12L1.6 -24Q0 -26 -1.2 -24L-2.6 -10L-2.8 0L-2.6 10L-1.2 24Q0 26 1.6 24L3 12Z"

const fuselage =
  "M12 0Q11 -2.6 4 -2.4L-13 -0.7L-13.6 -6L-16 -6L-16.6 0L-16 6L-13.6 6L-13 0.7L4 2.4Q11 2.6 12 0Z"

const wing_tips = "M2.3 -18L1.6 -24Q0 -26 -1.2 -24L-1.8 -18ZM2.3 18L1.6 24Q0 26 -1.2 24L-1.8 18Z"

pub fn glider(pen: Pen) {
  pen.shadow_color = "rgb(30 30 30 / 0.7)"
  pen.shadow_blur = 3
  shape(pen, fuselage, "#fffdf6")
  shape(pen, wings, "#d63a1f")
  pen.shadow_blur = 0
  shape(pen, wing_tips, "#fffdf6")
  oval(pen, xy(6.5, 0.0), 2.8, 1.4, "#27455a")
}

pub fn glider_shadow(pen: Pen) {
  shape(pen, fuselage, shadow)
  shape(pen, wings, shadow)
}

// `span` is 1 with the wings spread, and less in the middle of a beat.
pub fn stork(pen: Pen, span: F64) {
  line(pen, [xy(-8.5, 0.0), xy(9.0, 0.0)], "#d8492c", 0.9)
  pen.scale(1, span)
  shape(
    pen,
    "M1.5 0L2 -6L0.5 -11L-2.6 -10.5L-3.2 -5L-2.6 0L-3.2 5L-2.6 10.5L0.5 11L2 6Z",
    "#23221f",
  )
  shape(pen, "M2 0L2.4 -5L1.2 -7.5L-0.8 -6.5L-1.2 0L-0.8 6.5L1.2 7.5L2.4 5Z", "#fff")
  shape(pen, "M6.5 0Q5 -1 1 -1.3L-5 -1L-5 1L1 1.3Q5 1 6.5 0Z", "#fff")
}

pub fn cloud(pen: Pen) {
  outline = "M-19 7a7 7 0 0 1 1 -13.5a9 9 0 0 1 15 -6a10 10 0 0 1 16 6.5a6.6 6.6 0 0 1 5 13Z"
  placed(pen, xy(0.0, 2.5), 0.0, 1.0, () => shape(pen, outline, "#b9c3d2"))
  shape(pen, outline, "#fffefa")
}

// `variety` shuffles the houses, so that no two villages are alike.
pub fn village(pen: Pen, variety: Int) {
  oval(pen, xy(0.0, 3.0), 22.0, 10.0, "rgb(240 228 190 / 0.9)")
  side = if variety % 2 == 0 { 1.0 } else { -1.0 }
  placed(pen, xy(2.0 * side, -1.0), 0.0, 1.0, () => tower(pen))
  for i, at in [xy(-10.0, 0.0), xy(12.0, 1.0), xy(-16.0, 6.0), xy(-4.0, 8.0), xy(8.0, 8.0)] {
    size = 0.85 + 0.12 * F64((i + variety) % 3)
    placed(pen, xy(at.x * side, at.y), 0.0, size, () => house(pen))
  }
}

fn house(pen: Pen) {
  shape(pen, "M-4 0H6.5L8 -3H-4Z", shadow)
  shape(pen, "M-4.5 0V-5H4.5V0Z", wall)
  shape(pen, "M-5.5 -4.5L-3 -9H3L5.5 -4.5Z", roof)
  shape(pen, "M-2.5 0V-3H-0.8V0ZM1.2 -1.6V-3.2H2.8V-1.6Z", "#6b5a45")
}

fn tower(pen: Pen) {
  shape(pen, "M-3 0V-15H3V0Z", wall)
  shape(pen, "M-4 -14.5L0 -24L4 -14.5Z", "#55606e")
  shape(pen, "M-0.9 -9.5V-12.5H0.9V-9.5Z", "#6b5a45")
}

// `time` is in seconds, for the sights that move.
pub fn sight(pen: Pen, which: Sight, time: F64) {
  match which {
    :wedding => wedding(pen, time)
    :horses => horses(pen, time)
    :stones => stones(pen)
    :steeple => drowned_tower(pen, time)
    :fire => fire(pen, time)
    :circus => circus(pen)
    :whale => whale(pen, time)
  }
}

fn wedding(pen: Pen, time: F64) {
  for i, coat in ["#3f5f8a", roof, "#e0a526", "#5c7f52", ink, "#fffefa"] {
    at = xy(6.5 * F64(i) - 16.0, 4.0 - 1.5 * (time * 5.0 + F64(i)).sin().abs())
    placed(pen, at, 0.0, 1.0, () => {
      shape(pen, "M-3 0L-1.2 -8H1.2L3 0Z", coat)
      disc(pen, xy(0.0, -9.8), 1.8, "#c99368")
    })
  }
}

fn horses(pen: Pen, time: F64) {
  horse = "M-6 -3L-9 0L-7 -4.5L2 -5L5 -10L9 -7L8.4 -6L6 -6.6L4.6 -2L7 3H5.8L3 -0.8H-3L-6 3H-7Z"
  for i, coat in ["#5a3b26", "#f4efe4", "#8a5630"] {
    at = xy(13.0 * F64(i) - 13.0, 7.0 * F64(i % 2) - 2.0)
    placed(pen, at, 0.12 * (time * 6.0 + F64(i) * 2.0).sin(), 1.05, () => shape(pen, horse, coat))
  }
}

fn stones(pen: Pen) {
  for i in 0..9 {
    around = polar(F64(i) / 9.0 * tau, 1.0)
    placed(pen, xy(around.x * 15.0, around.y * 8.0), 0.0, 1.0, () => {
      shape(pen, "M-2 2H6L5 0H-2Z", shadow)
      shape(pen, "M-2.2 2L-1.6 -5L1.4 -6L2.2 2Z", "#6d7077")
    })
  }
}

fn drowned_tower(pen: Pen, time: F64) {
  spread = time / 3.0 % 1.0
  ring(pen, xy(0.0, 4.0), 4.0 + 12.0 * spread, "rgb(255 255 255 / {1.0 - spread})", 1.2)
  placed(pen, xy(0.0, 5.0), 0.1, 1.0, () => tower(pen))
}

fn fire(pen: Pen, time: F64) {
  oval(pen, xy(0.0, 4.0), 19.0, 6.0, "rgb(60 45 40 / 0.7)")
  for i in 0..5 {
    rise = (time / 4.0 + F64(i) / 5.0) % 1.0
    glow(
      pen,
      xy(26.0 * rise, -6.0 - 26.0 * rise),
      7.0 + 12.0 * rise,
      "90 85 85",
      0.6 * (1.0 - rise),
    )
    size = 1.0 + 0.2 * (time * 7.0 + F64(i) * 2.3).sin()
    placed(pen, xy(6.5 * F64(i) - 13.0, 5.0), 0.0, size, () => {
      shape(
        pen,
        "M-3 0Q-4 -5 1 -11Q1 -6 3 -4Q4 0 0 1Z",
        if i % 2 == 0 { "#e2622b" } else { "#f2b134" },
      )
    })
  }
}

fn circus(pen: Pen) {
  shape(pen, "M-15 7V-2Q-4 -6 0 -14Q4 -6 15 -2V7Z", wall)
  shape(pen, "M-15 7V-2L0 -14L-9 -2V7ZM15 7V-2L0 -14L9 -2V7ZM-3 -2L0 -14L3 -2Z", roof)
  shape(pen, "M-3 7L0 -1L3 7ZM-0.4 -13V-21L6 -19L0.4 -17V-13Z", ink)
}

fn whale(pen: Pen, time: F64) {
  breath = time / 4.0 % 1.0
  glow(pen, xy(-9.0, -9.0 - 9.0 * breath), 5.0 + 7.0 * breath, "255 255 255", 1.0 - breath)
  shape(
    pen,
    "M-19 4Q-18 -7 -6 -6Q5 -4 10 1Q14 0 14 -5L9 -10L15 -8L21 -11L17 -5Q18 2 14 4Z",
    "#2c4157",
  )
  line(pen, [xy(-23.0, 4.5), xy(19.0, 4.5)], "rgb(255 255 255 / 0.8)", 1.4)
}

// Something down there that she hasn't made out yet.
pub fn glint(pen: Pen) {
  glow(pen, xy(0.0, 0.0), 14.0, "255 255 255", 0.8)
  shape(pen, "M0 -8Q1 -1 8 0Q1 1 0 8Q-1 1 -8 0Q-1 -1 0 -8Z", "#8a5a9e")
}
