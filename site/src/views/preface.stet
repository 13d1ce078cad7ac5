// The page's first words, and how to fly.
import icons { Icon }
import widgets/shortcuts
import ../game
import ./cockpit { commands }
import ./shelf { Shelf }

pub view Preface() {
  <section class="preface">
    <p class="lede">
      "You are leaving home in a borrowed glider, on the day that the storks go. "
      "Wherever you come down, you will stay."
    </p>
    <button class="primary" autofocus on.click={game.take_off()}>"Take off"</button>
    <Guide/>
    <Shelf/>
  </section>
}

pub view Guide() {
  <ul class="guide">
    <li>
      <Icon name={icons.sun}/>
      <p>
        <b>"The sunlit circle"</b>
        " is all that you can still glide to. It shrinks as you sink, and leans with the wind."
      </p>
    </li>
    <li>
      <Icon name={icons.cloud}/>
      <p>
        <b>"Click a swirl"</b>
        " to climb in its rising air. Some have no cloud, and only the storks know them. They die as the day goes on, the western ones first."
      </p>
    </li>
    <li>
      <Icon name={icons.house}/>
      <p><b>"Click a village"</b>" to land there, or open country to fly that way."</p>
    </li>
    <li>
      <Icon name={icons.route}/>
      <p>
        <b>"A far village may have a way"</b>
        " by the swirls on your map. The notebook gives its climbs and when you'd be down, and the map draws it in blue. Click the village, or “Fly there”, and you'll climb, glide and land without another touch. Any other steering leaves the way, but the radio, a pause or a drag doesn't."
      </p>
    </li>
    <li>
      <Icon name={icons.radio}/>
      <p>
        <b>"“No way that you know of”"</b>
        " isn't the end. The storks, Old Benedek or a close pass may show you more rising air, which stays on your map until it dies. If a quicker way comes to light, choose the village again to take it."
      </p>
    </li>
    <li>
      <Icon name={icons.hourglass}/>
      <p>
        <b>"“Slipping away”"</b>
        ", and an hourglass on the map, mean that if you touch nothing, in ten minutes that village will be out of reach with no way that you know of. The top of the notebook counts those that are open, slipping away and gone."
      </p>
    </li>
    <li>
      <Icon name={icons.sparkle}/>
      <p>
        <b>"Each village's future changes"</b>
        " with what you've seen, whom you've radioed and how late you arrive. A violet glint is worth a detour."
      </p>
    </li>
  </ul>
  <details class="wide-only">
    <summary>"Keys"</summary><shortcuts.Sheet commands={commands}/>
  </details>
}
