// The radio. The afternoon stands still while it's open.
import browser
import widgets/dialog
import ../game
import ../rules/atlas { Caller }
import ../rules/journey { most_calls }
import ../story/calls { call_to }
import ../story/figures { describe_whereabouts }
import ./presses { note_press }

pub view Radio() {
  live calls_left = most_calls - game.current.journey.called.size

  // The focus starts at its foot, and on a small screen would take the view there too.
  task open_at_top { Window.scroll("radio", 0, 0) }

  <dialog.Dialog
    id="radio"
    class="radio"
    aria-label="The radio"
    on.close={game.close_radio()}
    on.pointerdown={note_press(event)}
  >
    <h2>"The radio"</h2>
    <p id="battery" role="status">
      if @calls_left == 0 {
        "The battery is flat."
      } else {
        "The battery will last for {@calls_left.with_noun("more call", "more calls")}."
      }
    </p>
    <ul>
      for caller in Caller.all { <CallerRow caller={caller}/> }
    </ul>
    <footer>
      <button id="close-radio" autofocus on.click={game.close_radio()}>"Back to the sky"</button>
    </footer>
  </dialog.Dialog>
}

view CallerRow(caller: Caller) {
  live here = game.current.glider().at

  <li data-caller={caller.name}>
    <p class="who"><b>{caller.title}</b><small>{call_to(caller).who}</small></p>
    if game.current.journey.called.has(caller) {
      <blockquote id="answer-{caller.name}" role="status">"“{call_to(caller).says}”"</blockquote>
    } else if caller.is_heard_at(@here) {
      <button
        class="primary"
        aria-label="Call {caller.title}"
        disabled={not game.current.journey.can_call(caller)}
        on.click={call(caller)}
      >
        "Call"
      </button>
    } else {
      <small class="static">"Out of range, "<br/>{describe_whereabouts(@here, caller.at())}</small>
    }
  </li>
}

// The answer opens below the button, which goes. Scrolling any further than it takes to show the
// answer could bring the next caller's button under the finger.
fn call(caller: Caller) {
  game.call(caller)
  document.element("button#close-radio").focus(prevent_scroll: true)
  Window.scroll_into_view("answer-{caller.name}")
}
