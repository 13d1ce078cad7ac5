// Places You Could Still Land: a glider, a map of possible lives, and a memoir.
import widgets/shortcuts
import widgets/tooltips
import ./game
import ./map/pointing
import ./rules/flight { Flight }
import ./views/chart { Chart }
import ./views/cockpit { Controls, Instruments, Toggles, commands }
import ./views/epilogue { Epilogue }
import ./views/notebook { Notebook }
import ./views/notices { Notices }
import ./views/preface { Preface }
import ./views/presses { note_press }
import ./views/radio { Radio }
import ./views/shelf

// Her course is set only from the map's pointer handlers, the keys and the views that hold the
// buttons. Those views are let off whole, so game.stet also asks for the event behind each choice.
claim never uses Flight.land_at except [game.head_for]
claim never uses Flight.circle_at except [game.head_for, game.run]
claim never uses Flight.press_on except [game.head_for, game.run, pointing.veer]
claim never uses Flight.circle except [game.run]
claim never uses Flight.follow_storks except [game.run]
claim never uses game.head_for except [presses.press, presses.release, notebook.LandButton]
claim never uses pointing.veer except [presses.drag]
claim never uses presses.press except [Chart]
claim never uses presses.drag except [Chart]
claim never uses presses.release except [Chart]
claim never uses game.run except [press_key, cockpit.Controls, cockpit.Toggles]
claim never uses game.fly_again except [Epilogue]

// Only a landing writes to the shelf.
claim never uses Storage.set except [shelf.shelve]
claim never uses shelf.shelve except [shelf.Shelving]
claim never uses shelf.Shelving except [Epilogue]

var listener = shortcuts.Listener()

fn press_key(event: KeyEvent) {
  if not game.is_flying { return }
  command = @listener.press(event, commands) else return

  // Only a turn goes on for as long as its key is held.
  if not event.repeat or command is :turn_left | :turn_right { game.run(command, event.handle) }
}

view Page() {
  <main class="light" on.keydown={press_key(event)} on.pointerdown={note_press(event)}>
    <div class="stage">
      <Chart key={game.flights}/>
      <Instruments/>
      if game.is_flying {
        <Notices/>
        <Toggles/>
        <Controls/>
      }
    </div>
    <aside key={game.is_flying}>
      <h1>"Places You Could Still Land"</h1>
      if not game.has_taken_off {
        <Preface/>
      } else if game.is_flying {
        <Notebook/>
      } else {
        <Epilogue/>
      }
    </aside>
    if game.is_on_radio { <Radio/> }
    <tooltips.Tooltips/>
  </main>
}
