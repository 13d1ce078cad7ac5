// The lives that she has lived on this device, and the day that she's flying.
import json { Json }
import storage
import widgets/dialog
import ../game
import ../rules/atlas { Village }
import ../story/volume { Volume }
import ./book { Book, DownloadButton }

// Each village has two lives, and there's one each for a field, the lake and the sea.
const life_count = 2 * Village.all.size + 3

// The titles, in the order that she first lived them. The earliest may have no memoir.
data Lives { titles: List<Text> = [] }
Lives is Json

live lived = storage.slot("lives", Lives {}, shows_notice: false)

// Each life's memoir is stored by itself, so that shelving one can't disturb another.
fn key_of(title: Str) -> Text { "memoir/{title}" }

// Shelves a memoir as it appears, or says that it couldn't.
pub view Shelving(volume: Volume) {
  var is_unshelved = false

  task remember { @is_unshelved = not shelve(volume) }

  if @is_unshelved {
    <p class="unshelved" role="alert">
      "This memoir couldn't be shelved, as the browser's storage is full or turned off. "
      "“Keep the memoir” still downloads it."
    </p>
  }
}

fn shelve(volume: Volume) -> Bool {
  if not store(volume) { return false }
  title = volume.title
  @lived.change(it => if not it.titles.has(title) { it.titles.push(copy title) })
  not @lived.has_failed
}

// Returns false if there's no room, and then the life keeps the memoir that it had.
fn store(volume: Volume) -> Bool {
  claim before Storage.set(_, key, _) { key == "memoir/" + volume.title }

  Storage.set(:local, key_of(volume.title), json.encode(volume))
}

pub view Shelf() {
  var reading: Volume? = none
  live titles = @lived.value.titles

  <footer class="shelf">
    if not @titles.is_empty() {
      <p id="lives">
        "You have lived {@titles.size} of {life_count} lives:"
        for i, title in @titles key i {
          " "
          <span>
            <Spine key={title} title={title} on.open={@reading = value}/>
            if i + 1 < @titles.size { "," } else { "." }
          </span>
        }
      </p>
    }
    <p>
      "This is the weather of "
      <a href="?day={game.current.day.number}" target="_blank">"day {game.current.day.number}"</a>
      ". A friend with that link flies in the same air."
    </p>
  </footer>
  if @reading is some(volume) { <Reading volume={volume} on.close={@reading = none}/> }
}

view Spine(title: Str, on.open: Volume) {
  live kept = storage.slot<Volume?>(key_of(title), none)

  if @kept.value is some(volume) {
    <button class="link" aria-haspopup="dialog" on.click={on.open(volume)}><i>{title}</i></button>
  } else {
    <i>{title}</i>" (its memoir wasn't kept)"
  }
}

view Reading(volume: Volume, on.close) {
  <dialog.Dialog class="reading" aria-label={volume.title} on.close={on.close()}>
    <p id="flown">"Flown on day {volume.day}"</p>
    <Book volume={volume}/>
    <footer>
      <DownloadButton volume={volume}/>
      <button class="primary" on.click={on.close()}>"Close"</button>
    </footer>
  </dialog.Dialog>
}
