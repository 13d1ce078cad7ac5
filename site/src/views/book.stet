// A memoir's pages, which are the same on landing and from the shelf.
import browser
import icons { Icon }
import ../story/volume { Volume }

pub view Book(volume: Volume) {
  <article class="memoir">
    <header>
      <h2 tabindex="-1" autofocus>{volume.title}</h2>
      <p>"A memoir"</p>
    </header>
    <p class="flight">{volume.flight}</p>
    <p class="life">{volume.life}</p>
    <h3>"Places I could have landed"</h3>
    <ul>
      for i, lament in volume.laments key i {
        <li class.nameless={lament.is_nameless}>{lament.words}</li>
      }
    </ul>
  </article>
}

pub view DownloadButton(volume: Volume) {
  <button on.click={Files.download(File([volume.file], "memoir.txt"))}>
    <Icon name={icons.download}/>"Keep the memoir"
  </button>
}
