// The words and buttons that lie over the picture.
import ./controls
import ./report { Leader, Report, Tally }
import ./smell { Smell }

pub view Heading(news: Report) {
  <header>
    <h1>"The Smell of Home"</h1>
    <p class="count">{news.headline}</p>
    <p class="verdict" role="status">{news.verdict else ""}</p>
    if not news.is_everyone_home {
      <p class="hint">"Drag to bend the wind. Tap a team to follow it."</p>
      <p class="hint keys">
        <span>"Arrow keys bend it too, or with Shift move the view. "</span>
        <span>
          <kbd>"+"</kbd>
          " and "
          <kbd>"-"</kbd>
          " zoom. "
          <kbd>"T"</kbd>
          " follows the nearest team."
        </span>
      </p>
    } else if news.tallies.any(tally => tally.went_out) {
      <p class="hint">"Each thread is one team's way home. Tap one."</p>
      <p class="hint keys">
        <kbd>"T"</kbd>
        " chooses the nearest, and "
        <kbd>"F"</kbd>
        " the last one home."
      </p>
    }
  </header>
}

pub view LeaderCard(leader: Leader) {
  <aside aria-label="The team you're following">
    <h2><Dot smell={leader.smell}/>{leader.name}</h2>
    <p class="habit">{leader.habit.description}</p>
    <p role="status">{leader.news()}</p>

    // These change all the time, so they stay out of the status that a screen reader announces.
    <ul class="figures">
      for k, figure in leader.figures key k { <li>{figure}</li> }
    </ul>
    if leader.comparison is some(comparison) { <p class="verdict">{comparison}</p> }
  </aside>
}

pub view Kitchens(tallies: [Tally], is_everyone_home: Bool) {
  <ul class="kitchens" class.over={is_everyone_home} aria-label="Kitchens">
    for tally in tallies {
      <li>
        <button
          class="plain"
          data-tip={
            if is_everyone_home {
              "Choose its teams, last home first"
            } else {
              "Follow its farthest team"
            }
          }
          disabled={if is_everyone_home { not tally.went_out } else { tally.teams_out == 0 }}
          on.click={controls.ask(:select_last(tally.smell))}
        >
          <Dot smell={tally.smell}/>
          <span class="smell">{tally.smell.label}</span>
          <small>
            "{tally.teams_out} out"
            <span class="pots">", {tally.pots.with_noun("pot", "pots")}"</span>
          </small>
        </button>
      </li>
    }
  </ul>
}

view Dot(smell: Smell) {
  (red, green, blue) = smell.bytes()

  <svg class="dot" viewBox="0 0 2 2" aria-hidden="true">
    <circle cx="1" cy="1" r="1" fill="rgb({red} {green} {blue})"/>
  </svg>
}
