// The instruments and the controls, which lie over the map.
import icons { Icon }
import math
import widgets/shortcuts
import ../game { Command }
import ../rules/atlas { Caller }
import ../story/figures { clock, describe_wind }
import ../story/situation { situation_of }

pub const commands: List<shortcuts.Command<Command>> = [
  shortcuts.Command { id: Command.circle, label: "Circle", keys: "c" },
  shortcuts.Command { id: Command.next_thermal, label: "Next thermal", keys: "t" },
  shortcuts.Command { id: Command.follow, label: "Follow the storks", keys: "f" },
  shortcuts.Command { id: Command.press_on, label: "Press on", keys: "up" },
  shortcuts.Command { id: Command.turn_left, label: "Turn left", keys: "left" },
  shortcuts.Command { id: Command.turn_right, label: "Turn right", keys: "right" },
  shortcuts.Command { id: Command.radio, label: "Radio", keys: "r" },
  shortcuts.Command { id: Command.pause, label: "Pause", keys: "p" },
  shortcuts.Command { id: Command.hurry, label: "Hurry", keys: "h" },
  shortcuts.Command { id: Command.map, label: "Whole map", keys: "m" },
]

pub view Instruments() {
  live wind = game.current.day.sky.wind
  live degrees = (F64(@wind.y).atan2(F64(@wind.x)) * 180.0 / math.pi)

  <dl class="instruments">
    <div><dt>"Height"</dt><dd id="height">"{game.current.glider().height} m"</dd></div>
    <div><dt>"Time"</dt><dd id="time">{clock(game.current.glider().tick)}</dd></div>
    <div>
      <dt>"Wind"</dt>
      <dd id="wind">
        <span class="vane" style.rotate="{@degrees}deg"><Icon name={icons.arrow_right}/></span>
        {describe_wind(@wind)}
      </dd>
    </div>
  </dl>
}

pub view Toggles() {
  <div class="toggles">
    <Toggle command={:map} label="Whole map" icon={icons.map} is_on={game.shows_whole_map}/>
    <Toggle command={:hurry} label="Hurry" icon={icons.fast_forward} is_on={game.is_hurried}/>
    <Toggle command={:pause} label="Pause" icon={icons.pause} is_on={game.is_paused}/>
  </div>
}

view Toggle(command: Command, label: Str, icon: icons.Drawing, is_on: Bool) {
  <button
    class="icon"
    aria-label={label}
    data-tip={label}
    aria-pressed={is_on}
    on.click={game.run(command, event.handle)}
  >
    <Icon name={icon}/>
  </button>
}

pub view Controls() {
  live now = situation_of(game.current)
  live has_signal = Caller.all.any(caller => game.current.journey.can_call(caller))
  live course = game.current.course

  <div class="controls">
    <p id="situation" role="status" class.urgent={@now.is_urgent}>
      if game.is_paused { "Paused. " }
      {@now.words}
    </p>
    <div class="choices">
      <button aria-pressed={@course is :circle(_)} on.click={game.run(:circle, event.handle)}>
        <Icon name={icons.rotate_cw}/>"Circle"
      </button>
      <button
        aria-pressed={@course is :follow(_)}
        disabled={game.current.flock_to_follow() is none}
        on.click={game.run(:follow, event.handle)}
      >
        <Icon name={icons.bird}/>"Follow the storks"
      </button>
      <button aria-pressed={@course is :press_on(_)} on.click={game.run(:press_on, event.handle)}>
        <Icon name={icons.navigation}/>"Press on"
      </button>
      <button class.has-signal={@has_signal} on.click={game.run(:radio, event.handle)}>
        <Icon name={icons.radio}/>"Radio"
      </button>
    </div>
  </div>
}
