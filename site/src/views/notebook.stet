// The villages that she could still come to, and the lines that the others have left.
import icons { Icon }
import ../game
import ../rules/atlas { Village }
import ../rules/day { clock, describe_way }
import ../story/future { Future, future_in, lament_for, late_tick }
import ../story/tales { tale_of }
import ./preface { Guide }

pub view Notebook() {
  live open = Village.all.filter(village => game.current.journey.prospect(village) != :lost)
  live losses = game.current.journey.losses.reversed()

  <ul class="villages" aria-label="Villages" tabindex="-1">
    for village in @open { <VillageRow village={village}/> }
  </ul>
  if not @losses.is_empty() {
    <section class="laments">
      <h2>"Gone for good"</h2>
      for loss in @losses key loss.village {
        <p>
          <time>{clock(loss.tick)}</time>
          <span>{lament_for(game.current.journey, loss.village).text()}</span>
        </p>
      }
    </section>
  }
  <details class="help"><summary>"How to fly"</summary><Guide/></details>
}

view VillageRow(village: Village) {
  live arrival = game.current.arrival_tick(village)
  live life = future_in(game.current.journey, village, @arrival)
  live is_in_reach = game.current.journey.prospect(village) == :in_reach
  live is_open = game.opened == village

  <li data-village={village.name} class.in-reach={@is_in_reach}>
    <button class="plain" aria-expanded={@is_open} on.click={game.open_or_close(village)}>
      if @life is some(life) {
        <span class="name"><b>{village.title}</b>" "<i>{life.title}</i></span>
      } else {
        <span class="name">{tale_of(village).rumor}</span>
      }
      <span class="way">{describe_way(game.current.glider().at, village.at())}</span>
      <span class="prospect">
        if @is_in_reach { "In reach" } else { "Too low" }
      </span>
    </button>
    if @is_open {
      <div class="future">
        if @life is some(life) {
          <Forecast village={village} life={life} arrival={@arrival}/>
        } else {
          <p>"Fly closer, or higher, to see what life would be there."</p>
        }
        <LandButton village={village} is_in_reach={@is_in_reach}/>
      </div>
    }
  </li>
}

// What she'd write if she landed there, with what each sentence depends on.
view Forecast(village: Village, life: Future, arrival: Int) {
  live confidant = tale_of(village).confidant
  live hour = clock(late_tick(village))

  <p>
    {life.arrival.text()}
    <small>
      <Icon name={icons.clock}/>
      if arrival < late_tick(village) {
        "If you land before {@hour}"
      } else {
        "Because you'd land after {@hour}"
      }
    </small>
  </p>
  <p>
    {life.work.text()}
    <small>
      <Icon name={icons.eye}/>
      if life.work.place is some(sight) {
        "Because you saw {sight.title()}"
      } else {
        "Something you haven't seen would change this"
      }
    </small>
  </p>
  <p>
    {life.company.text()}
    <small>
      <Icon name={icons.radio}/>
      if game.current.journey.called.has(@confidant) {
        "Because you radioed {@confidant.title}"
      } else {
        "A call to {@confidant.title} would change this"
      }
    </small>
  </p>
}

view LandButton(village: Village, is_in_reach: Bool) {
  live is_chosen = game.current.course == :land(village)

  <button
    class.primary={is_in_reach}
    disabled={@is_chosen}
    on.click={game.head_for(:village(village), event.handle)}
  >
    if @is_chosen {
      "On your way"
    } else if is_in_reach {
      "Land here"
    } else {
      "Head that way, too low"
    }
  </button>
}
