// Her memoir, which takes the notebook's place once she's down.
import ../game
import ../story/volume { volume_of }
import ./book { Book, DownloadButton }
import ./shelf { Shelf, Shelving }

pub view Epilogue() {
  live written = volume_of(game.current.journey, game.current.day.number)

  <Shelving volume={@written}/>
  <Book volume={@written}/>
  <Shelf/>
  <div class="again">
    <button class="primary" on.click={game.fly_another_day(event.handle)}>"Fly another day"</button>
    <button on.click={game.fly_again(game.current.day.number, event.handle)}>
      "Fly this day again"
    </button>
    <DownloadButton volume={@written}/>
  </div>
}
