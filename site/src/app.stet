// Places You Could Still Land: a glider, a map of possible lives, and a memoir.
import widgets/shortcuts
import widgets/tooltips
import ./game
import ./views/chart { Chart }
import ./views/cockpit { Controls, Instruments, Toggles, commands }
import ./views/epilogue { Epilogue }
import ./views/notebook { Notebook }
import ./views/notices { Notices }
import ./views/preface { Preface }
import ./views/radio { Radio }

var listener = shortcuts.Listener()

view Page() {
  <main
    class="light"
    on.keydown={
      if game.is_flying and @listener.press(event, commands) is some(command) { game.run(command) }
    }
  >
    <div class="stage">
      <Chart key={game.flights}/>
      <Instruments/>
      if game.is_flying {
        <Notices/>
        <Toggles/>
        <Controls/>
      }
    </div>
    <aside key={game.is_flying}>
      <h1>"Places You Could Still Land"</h1>
      if not game.has_taken_off {
        <Preface/>
      } else if game.is_flying {
        <Notebook/>
      } else {
        <Epilogue/>
      }
    </aside>
    if game.is_on_radio { <Radio/> }
    <tooltips.Tooltips/>
  </main>
}
