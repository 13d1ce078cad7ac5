// The villages that she could still come to, and the lines that the others have left.
import icons { Icon }
import ../game
import ../rules/atlas { Village }
import ../rules/outlook { Standing }
import ../story/figures { clock, describe_whereabouts }
import ../story/future { Future, future_in, lament_for, late_tick }
import ../story/tales { tale_of }
import ./preface { Guide }

pub view Notebook() {
  live open = game.standings.filter(it => it.prospect != :lost)
  live losses = game.current.journey.losses.reversed()

  <Tally open={@open.size} slipping={@open.count(it => it.is_slipping)} gone={@losses.size}/>
  <ul class="villages" aria-label="Villages" tabindex="-1">
    for standing in @open { <VillageRow standing={standing}/> }
  </ul>
  if not @losses.is_empty() {
    <section id="laments" class="laments" aria-label="Gone for good" tabindex="-1">
      <h2>"Gone for good"</h2>
      for loss in @losses key loss.village {
        <p>
          <time>{clock(loss.tick)}</time>
          <span>{lament_for(game.current.journey, loss.village).text()}</span>
        </p>
      }
    </section>
  }
  <details class="help"><summary>"How to fly"</summary><Guide/></details>
}

view Tally(open: Int, slipping: Int, gone: Int) {
  <p class="tally">
    <span>"{open} open,"</span>" "
    <span class.slipping={slipping > 0}>"{slipping} slipping away,"</span>" "
    <button
      class="plain"
      disabled={gone == 0}
      on.click={
        Window.focus("laments")
        Window.scroll_to("laments")
      }
    >
      "{gone} gone"
    </button>
  </p>
}

view VillageRow(standing: Standing) {
  live life = future_in(game.current.journey, standing.village, standing.arrival)
  live is_open = game.opened == standing.village

  village = standing.village

  <li data-village={village.name} class.in-reach={standing.prospect == :in_reach}>
    <button class="plain" aria-expanded={@is_open} on.click={game.open_or_close(village)}>
      if @life is some(life) {
        <span class="name"><b>{village.title}</b>" "<i>{life.title}</i></span>
      } else {
        <span class="name">{tale_of(village).rumor}</span>
      }
      if standing.is_slipping {
        <span class="slipping"><Icon name={icons.hourglass}/>"Slipping away"</span>
      }
      <span class="whereabouts">
        {describe_whereabouts(game.current.glider().at, village.at())}
      </span>
      <span class="prospect">{describe_prospect(standing, game.current.glider().tick)}</span>
    </button>
    if @is_open {
      <div class="future">
        if @life is some(life) {
          <Forecast village={village} life={life} arrival={standing.arrival}/>
        } else {
          <p>"Fly closer, or higher, to see what life would be there."</p>
        }
        <LandButton standing={standing}/>
      </div>
    }
  </li>
}

fn describe_prospect(standing: Standing, tick: Int) -> Text {
  if standing.prospect == :in_reach { return "In reach" }
  way = standing.way else return "No way that you know of"
  "{way.climbs_left(tick).with_noun("climb", "climbs")}, down at {clock(standing.arrival)}"
}

// What she'd write if she landed there, with what each sentence depends on.
view Forecast(village: Village, life: Future, arrival: Int) {
  live confidant = tale_of(village).confidant
  live hour = clock(late_tick(village))

  <p>
    {life.arrival.text()}
    <small>
      <Icon name={icons.clock}/>
      if arrival < late_tick(village) {
        "If you land before {@hour}"
      } else {
        "Because you'd land after {@hour}"
      }
    </small>
  </p>
  <p>
    {life.work.text()}
    <small>
      <Icon name={icons.eye}/>
      if life.work.place is some(sight) {
        "Because you saw {sight.title()}"
      } else {
        "Something you haven't seen would change this"
      }
    </small>
  </p>
  <p>
    {life.company.text()}
    <small>
      <Icon name={icons.radio}/>
      if game.current.journey.called.has(@confidant) {
        "Because you radioed {@confidant.title}"
      } else {
        "A call to {@confidant.title} would change this"
      }
    </small>
  </p>
}

// It stays live while she's on a way there, since choosing again takes the quickest.
view LandButton(standing: Standing) {
  live is_in_reach = standing.prospect == :in_reach
  live shows_way = standing.way is not none and not @is_in_reach
  live is_chosen = game.current.course.is_bound_for(standing.village)

  <button
    class.primary={@is_in_reach or (@shows_way and not @is_chosen)}
    disabled={@is_chosen and not @shows_way}
    on.click={game.head_for(:village(standing.village), event.handle)}
  >
    if @shows_way {
      "Fly there"
    } else if @is_chosen {
      "On your way"
    } else if @is_in_reach {
      "Land here"
    } else {
      "Head that way, too low"
    }
  </button>
}
