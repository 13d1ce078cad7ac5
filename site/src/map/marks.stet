// What's marked on the ground: the villages and the sights.
import browser
import ../rules/atlas { Sight, Village }
import ../rules/journey { Journey }
import ./brush { Pen, disc, glow, gold, ink, label, line, paper, placed, ring, xy }
import ./camera { Camera, Spot }
import ./sprites

const faded = "#6f6c6b"

pub fn mark_places(pen: Pen, camera: Camera, journey: Journey, time: F64) {
  for sight in Sight.all { mark_sight(pen, camera, journey, sight, time) }
  for village in Village.all { mark_village(pen, camera, journey, village, time) }
}

fn mark_sight(pen: Pen, camera: Camera, journey: Journey, sight: Sight, time: F64) {
  at = camera.show(sight.at())
  if journey.has_seen(:sight(sight)) {
    placed(pen, at, 0.0, camera.sprite_size(), () => sprites.sight(pen, sight, time))
    if camera.has_room() {
      label(pen, sight.title, at + xy(0.0, 22.0), "italic 13px", ink)
    }
  } else {
    placed(pen, at, 0.0, 0.9 + 0.2 * (time * 2.0 + F64(sight.east)).sin(), () => sprites.glint(pen))
  }
}

fn mark_village(pen: Pen, camera: Camera, journey: Journey, village: Village, time: F64) {
  (at, size, prospect) =
    (camera.show(village.at()), camera.sprite_size(), journey.prospect(village))
  if prospect == :in_reach {
    glow(pen, at, (46.0 + 4.0 * (time * 2.5).sin()) * size, "255 196 64", 0.95)
  }

  pen.global_alpha = if prospect == :lost { 0.5 } else { 1.0 }
  if journey.has_seen(:village(village)) {
    placed(pen, at, 0.0, size, () => sprites.village(pen, Int(village)))
    pen.global_alpha = 1
    name_village(
      pen,
      village.title,
      at + xy(0.0, 8.0 + 15.0 * size),
      prospect == :lost,
      camera.has_room(),
    )
  } else {
    placed(pen, at, 0.0, size, () => unseen_village(pen, prospect == :in_reach, prospect == :lost))
    pen.global_alpha = 1
  }
}

fn name_village(pen: Pen, name: Str, at: Spot, is_lost: Bool, is_large: Bool) {
  label(
    pen,
    name,
    at,
    if is_large { "bold 16px" } else { "bold 11px" },
    if is_lost { faded } else { ink },
  )
  half = xy(pen.measure_text(name).width / 2.0 + 3.0, 0.0)
  if is_lost { line(pen, [at - half, at + half], ink, 1.2) }
}

// Until she has seen a village, the map only says that there is one.
fn unseen_village(pen: Pen, is_in_reach: Bool, is_lost: Bool) {
  disc(pen, Spot {}, 11.0, paper)
  ring(pen, Spot {}, 11.0, if is_in_reach { gold } else { faded }, 2.0)
  label(pen, if is_lost { "×" } else { "?" }, xy(0.0, 1.0), "bold 15px", ink)
}
