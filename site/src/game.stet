// The flight that's on the page, and the passing of its time.
import browser
import router
import ./map/marks { Target }
import ./map/pointing { steer, veer }
import ./rules/atlas { Caller, Village }
import ./rules/day { Day }
import ./rules/flight { Flight }
import ./rules/outlook { outlook_of }

// A minute of her afternoon passes in each second, or four if she's hurried along.
const ticks_per_second = 30.0
const hurry_factor = 4.0

const day_count = 9999

pub var current = Flight(Day(first_day()))
pub var flights = 1
pub var has_taken_off = false
pub var is_paused = false
pub var is_on_radio = false
pub var is_hurried = false
pub var shows_whole_map = false

// The village whose future is open in the notebook.
pub var opened: Village? = none

pub live is_flying = @has_taken_off and @current.glider().is_flying()
pub live standings = outlook_of(@current)

// The address can ask for a day's weather, as in "?day=12".
fn first_day() -> Int {
  asked = router.query("day")?.to_int() else 0
  if 1 <= asked <= day_count { asked } else { any_day() }
}

fn any_day() -> Int { 1 + Random.below(day_count) }

// From each take-off on, a reload or a copied address gives the weather that she's flying in.
task name_the_day {
  run while @has_taken_off
  restart on @current.day.number

  router.replace(router.with_current_query("?day={@current.day.number}"))
}

task pass_time {
  run while @is_flying and not @is_paused and not @is_on_radio

  var last_frame = await Window.next_frame(), due = 0.0
  loop {
    now = await Window.next_frame()

    // A hidden tab gets no frames, and she shouldn't sink while nobody is looking.
    seconds = min(now - last_frame, 250.0) / 1000.0
    last_frame = now
    due += seconds * ticks_per_second * if @is_hurried { hurry_factor } else { 1.0 }
    while due >= 1.0 {
      @current.tick()
      due -= 1.0
    }
  }
}

pub fn take_off() { @has_taken_off = true }

// Only the player changes her course, or starts her flight again. The browser vouches for an event
// only while it's being handled, so a task can't do either, and nor can a handler that has waited.
spec fn is_players_doing() -> Bool { browser.event_of returned some(_) }

fn insist_on_player(cause: EventHandle) {
  if browser.event_of(cause) is none { panic("only the player may steer") }
}

pub fn fly_again(day_number: Int, cause: EventHandle) {
  claim is_players_doing()

  insist_on_player(cause)
  @current = Flight(Day(day_number))
  @flights += 1
  @opened = none
  @is_hurried = false
  @shows_whole_map = false
}

pub fn fly_another_day(cause: EventHandle) { fly_again(any_day(), cause) }

pub fn open_or_close(village: Village) {
  @opened = if @opened == village { none } else { village }
}

pub fn call(caller: Caller) { _ = @current.call(caller) }

pub fn close_radio() { @is_on_radio = false }

pub type Command =
  | circle
  | next_thermal
  | follow
  | press_on
  | turn_left
  | turn_right
  | radio
  | pause
  | hurry
  | map

const turn = 0.2

pub fn run(command: Command, cause: EventHandle) {
  claim is_players_doing()

  insist_on_player(cause)
  match command {
    :circle => @current.circle()
    :next_thermal => if @current.next_thermal() is some(thermal) { @current.circle_at(thermal.at) }
    :follow => @current.follow_storks()
    :press_on => @current.press_on(@current.bearing)
    :turn_left => @current.press_on(@current.bearing - turn)
    :turn_right => @current.press_on(@current.bearing + turn)
    :radio => @is_on_radio = true
    :pause => @is_paused = not @is_paused
    :hurry => @is_hurried = not @is_hurried
    :map => @shows_whole_map = not @shows_whole_map
  }
}

pub fn head_for(target: Target, cause: EventHandle) {
  claim is_players_doing()

  insist_on_player(cause)
  if not @is_flying { return }
  steer(edit @current, target)
  if target is :village(village) { @opened = village }
}

pub fn drag_toward(bearing: F64, cause: EventHandle) {
  claim is_players_doing()

  insist_on_player(cause)
  if @is_flying { veer(edit @current, bearing) }
}
