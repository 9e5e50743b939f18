// The small buttons in the page's header.
import icons { Icon }
import ./address
import ./commands
import ./game

pub view Toolbar() {
  <div class="toolbar">
    if game.journey.kind == :trip {
      <button class="small way" on.click={address.fly_today()}>"Today’s flight"</button>
    } else {
      <button class="small way" on.click={address.leave_flight()}>"Back to my trip"</button>
    }
    <Tool label="My flights" on.press={commands.show_log(true)}>
      <Icon name={icons.tickets_plane}/>
    </Tool>
    <Tool
      label={if game.clock.is_paused { "Resume" } else { "Pause" }}
      on.press={game.clock.toggle_pause()}
    >
      if game.clock.is_paused { <Icon name={icons.play}/> } else { <Icon name={icons.pause}/> }
    </Tool>
    <Tool label="How to play" on.press={commands.show_help(true)}>
      <Icon name={icons.circle_question_mark}/>
    </Tool>
  </div>
}

view Tool(label: Str, children: view(), on.press) {
  <button class="ghost icon" aria-label={label} data-tip={label} on.click={on.press()}>
    children()
  </button>
}
