// The canvas that shows the walkways.
import browser
import icons { Icon }
import ./boarding { BoardingPass }
import ./game
import ./paint/brush { Brush }
import ./paint/measures {
  full_width, head_room, height, lane_height, lane_top, own_walkway_top, phone_width, tag_height,
  tag_top,
}
import ./paint/scene { paint_scene }
import ./race { Lane, lanes }
import ./showdown { Call }
import ./wording { ordinal }

// The picture's width in its own units, and how many of the canvas's pixels make one of those.
data Fit { width: F64, density: F64 }

var fit = measure()

fn measure() -> Fit {
  (across, down) = Window.size()
  width = if across < min(600, down) { phone_width } else { full_width }
  Fit { width, density: (F64(across) * window.device_pixel_ratio / width).clamp(1.0, 2.0) }
}

task follow_window {
  loop {
    await Window.wait_for(["resize"])
    @fit = measure()
  }
}

// On a small screen, the player may have scrolled down to the panels.
task show_each_stage {
  restart on game.race, game.stage

  Window.scroll_into_view("top")
}

fn keep_painting(canvas: HTMLCanvasElement) {
  pen = canvas.get_context("2d") else return
  loop {
    (shot, size) = (game.shot, @fit)
    pen.set_transform(size.density, 0, 0, size.density, 0, 0)
    paint_scene(Brush { pen, width: size.width }, shot)
    await until game.shot != shot or @fit != size
  }
}

table words_for(call: Call) -> Str {
  :braking => "Belts stopping…"
  :ready   => "Ready…"
  :set     => "Set…"
  :go      => "Go!"
}

pub view Hall() {
  <div class="hall" style.--aspect="{@fit.width / height}">
    // A change of size wipes a canvas, so each size gets a new one.
    <canvas
      id="hall"
      key="{@fit.width} at {@fit.density}"
      width={(@fit.width * @fit.density).to_int_clamped()}
      height={(height * @fit.density).to_int_clamped()}
      role="img"
      aria-label="Four airport walkways, seen from a fifth"
      on.mount={await keep_painting(element)}
    ></canvas>
    if game.stage == :boarding {
      <div class="gate">
        // The key gives the pass the focus again, on the way from a trip's to a flight's or back.
        <BoardingPass key={game.pass.kind.name} pass={game.pass}/>
      </div>
    } else {
      <Lanes/>
    }
    <div class="call" role="status">
      if game.clock.playback == :paused {
        <button class="primary" on.click={game.clock.toggle_pause()}>
          <Icon name={icons.play}/>
          "Paused"
        </button>
      } else if game.call is some(call) {
        <span key={call.name} class={call.name}>{words_for(call)}</span>
      }
    </div>
  </div>
}

// hall.css has no measurements of the picture but these.
view Lanes() {
  <div
    class="lanes"
    style.--picture-height="{height}"
    style.--above-buttons="{lane_top(0) - head_room}"
    style.--below-buttons="{height - own_walkway_top}"
    style.--button-height="{lane_height}"
    style.--above-tag="{head_room + tag_top}"
    style.--tag-height="{tag_height}"
  >
    for lane in lanes { <LaneButton lane={lane}/> }
  </div>
}

// The whole lane is the button, so nobody has to catch a moving child.
view LaneButton(lane: Lane) {
  live child = game.race.runners[lane].child
  live place = game.ranking.place_of(lane)

  <button
    class="lane plain"
    aria-label={@child.title}
    aria-pressed={@place is not none}
    disabled={game.stage != :watching}
    on.click={game.pick(lane)}
  >
    <span class="tag">
      <span class="swatch" style.background-color={@child.shirt}></span>
      {@child.title}
      if @place is some(place) {
        <span class="place">
          if game.stage is :finished | :replaying { <small>"your "</small> }
          {ordinal(place)}
        </span>
      }
    </span>
  </button>
}
