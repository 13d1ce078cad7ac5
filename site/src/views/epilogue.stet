// Her memoir, which takes the notebook's place once she's down.
import browser
import icons { Icon }
import ../game
import ../story/memoir { memoir_of, paragraph }
import ./shelf { Shelf, shelve }

pub view Epilogue() {
  live book = memoir_of(game.current.journey)

  task remember { shelve(@book.title) }

  <article class="memoir">
    <header>
      <h2 tabindex="-1" autofocus>{@book.title}</h2>
      <p>"A memoir"</p>
    </header>
    <p class="flight">{paragraph(@book.flight)}</p>
    <p class="life">{paragraph(@book.life)}</p>
    <h3>"Places I could have landed"</h3>
    <ul>
      for i, line in @book.laments key i {
        <li class.nameless={line.place is none}>{line.text()}</li>
      }
    </ul>
  </article>
  <Shelf/>
  <div class="again">
    <button class="primary" on.click={game.fly_another_day(event.handle)}>"Fly another day"</button>
    <button on.click={game.fly_again(game.current.day.number, event.handle)}>
      "Fly this day again"
    </button>
    <button on.click={Files.download(File([@book.text()], "memoir.txt"))}>
      <Icon name={icons.download}/>"Keep the memoir"
    </button>
  </div>
}
