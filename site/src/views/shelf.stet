// The lives that she has lived on this device, and the day that she's flying.
import json { Json }
import storage
import ../game
import ../rules/atlas { Village }

// Each village has two lives, and there's one each for a field, the lake and the sea.
const life_count = 2 * Village.all.size + 3

data Lives { titles: List<Text> = [] }
Lives is Json

live lived = storage.slot("lives", Lives {})

pub fn shelve(title: Text) {
  @lived.change(it => if not it.titles.has(title) { it.titles.push(copy title) })
}

pub view Shelf() {
  <footer class="shelf">
    if not @lived.value.titles.is_empty() {
      <p id="lives">
        "You have lived {@lived.value.titles.size} of {life_count} lives: "
        <i>{@lived.value.titles.join(", ")}</i>"."
      </p>
    }
    <p>
      "This is the weather of "
      <a href="?day={game.current.day.number}" target="_blank">"day {game.current.day.number}"</a>
      ". A friend with that link flies in the same air."
    </p>
  </footer>
}
