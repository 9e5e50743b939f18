// The panel for a replay, in which the player takes the belts' motion away by hand.
import ./deal { top_seen_speed }
import ./eye { Eye, Share }
import ./game
import ./portrait { Portrait }
import ./race { Lane, Race, lanes }

// A bar is full at this speed, in hundredths. Nobody crosses the view faster.
const full_bar = 100 * top_seen_speed

fn percent_of_bar(hundredths: Int) -> Int { (100 * hundredths / full_bar).clamp(0, 100) }

pub view SecondLook(race: Race) {
  live lens = Eye { share: game.replay_share, anchor: :view }

  <section class="panel second-look" aria-label="Replay">
    <h2>"Take the belts away"</h2>
    <label class="dial">
      <span>"Subtract " <strong>"{game.replay_share}%"</strong> " of each belt’s motion"</span>
      <input
        type="range"
        aria-label="Share to subtract"
        min="0"
        max="150"
        step="5"
        autofocus
        value={game.replay_share}
        on.input={game.set_replay_share(value)}
      />
    </label>
    <div class="segmented presets" role="group" aria-label="Presets">
      <Preset label="None" share={0}/>
      if game.found.is_known() { <Preset label="Your eye" share={game.found.share}/> }
      <Preset label="All of it" share={100}/>
    </div>
    <ul aria-label="How fast each child seems">
      for lane in lanes { <Impression race={race} lane={lane} lens={@lens}/> }
    </ul>
    <small class="quiet">"A bar is how fast she seems, and its notch is the truth."</small>
    <div class="actions">
      <button on.click={game.toggle_replay()}>"Result"</button>
      <button class="primary" on.click={game.go_on()}>{game.onward_label}</button>
    </div>
  </section>
}

view Preset(label: Str, share: Share) {
  <button aria-pressed={game.replay_share == share} on.click={game.set_replay_share(share)}>
    {label}
  </button>
}

view Impression(race: Race, lane: Lane, lens: Eye) {
  live runner = race.runners[lane]
  live seeming = lens.impression(race, lane)

  <li class.leading={lanes.all(other => lens.impression(race, other) <= @seeming)}>
    <Portrait child={@runner.child}/>
    <span class="gauge">
      <span
        class="fill"
        style.width="{percent_of_bar(@seeming)}%"
        style.background-color={@runner.child.shirt}
      ></span>
      <span class="notch" style.left="{percent_of_bar(100 * @runner.speed)}%"></span>
    </span>
    <span class="seeming">{(F64(@seeming) / 100.0).to_fixed(2)}</span>
  </li>
}
