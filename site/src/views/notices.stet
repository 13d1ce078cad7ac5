// What she notices, which drifts over the top of the map for a few seconds.
import ../game
import ../story/future { lament_for }

const most_notices = 2

var notices: List<Text> = []

// The notices belong to one flight, so none is left over for the next.
pub view Notices() {
  task watch {
    @notices = []
    var seen = game.current.journey.seen.size, lost = 0
    loop {
      await until game.current.journey.seen.size > seen or game.current.journey.losses.size > lost
      journey = game.current.journey
      for place in journey.seen[seen..] { announce("Out of the haze: {place.title()}.") }
      for loss in journey.losses[lost..] { announce(lament_for(journey, loss.village).text()) }
      seen = journey.seen.size
      lost = journey.losses.size
    }
  }

  <div class="notices" role="log">
    for words in @notices { <p>{words}</p> }
  </div>
}

action announce(words: Text) {
  overlap if running

  @notices.push(words)
  if @notices.size > most_notices { _ = @notices.remove(0) }
  await sleep(8s)
  @notices.retain(other => other != words)
}
