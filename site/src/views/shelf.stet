// The lives that she has lived on this device, and the day that she's flying.
import storage
import ../game
import ../rules/atlas { Village }

// Each village has two lives, and there's one each for a field, the lake and the sea.
const life_count = 2 * Village.all.size + 3

live lived = storage.slot("lives", List<Text>())

pub fn shelve(title: Text) {
  @lived.change(titles => if not titles.has(title) { titles.push(copy title) })
}

pub view Shelf() {
  <footer class="shelf">
    if not @lived.value.is_empty() {
      <p id="lives">
        "You have lived {@lived.value.size} of {life_count} lives: "
        <i>{@lived.value.join(", ")}</i>"."
      </p>
    }
    <p>
      "This is the weather of "
      <a href="?day={game.current.day.number}" target="_blank">"day {game.current.day.number}"</a>
      ". A friend with that link flies in the same air."
    </p>
  </footer>
}
