// The far wall of the terminal, and the airfield at dusk beyond its windows.
import ./brush { Brush }
import ./measures { wall_height }

// The ticks from one window's frame to the next.
const window_gap = 5_500

const horizon = 104.0
const signs: List<Text> = ["← Gates 1–20", "Baggage →", "← Café", "Gates 21–40 →"]
const tail_colors: List<Text> = ["#f2695c", "#58b8d8", "#f5c04e"]

pub fn paint_terminal(brush: Brush, camera: Int) {
  paint_airfield(brush, camera)
  brush.along_floor(
    camera,
    window_gap,
    (x, _) => brush.box("#1b2038", x - 2.5, 0.0, 5.0, wall_height),
  )
  brush.band("#151a2e", 0.0, 12.0)
  brush.shaded_band(["#2a3050", "#20263f"], 122.0, wall_height - 122.0)
  brush.along_floor(camera, 22_000, (x, number) => {
    paint_sign(brush, x + brush.units(8_250), signs[number.floor_mod(signs.size)])
  })
}

// Things that are farther off slide by more slowly.
fn paint_airfield(brush: Brush, camera: Int) {
  brush.shaded_band(["#33387a", "#8a5394", "#ee8570", "#ffd08a"], 0.0, horizon)
  brush.disc("#ffe9b855", brush.width * 0.7, horizon - 8.0, 38.0)
  brush.disc("#fff1c9", brush.width * 0.7, horizon - 8.0, 24.0)
  brush.along_floor(camera / 20, 17_000, (x, number) => {
    paint_cloud(brush, x, 30.0 + 13.0 * F64(number.floor_mod(3)))
  })

  brush.along_floor(camera / 10 - 39_000, 50_000, (x, _) => paint_tower(brush, x))
  brush.shaded_band(["#5a4570", "#39345a"], horizon, 20.0)
  brush.along_floor(camera / 4 - 19_000, 31_000, (x, number) => {
    tail = tail_colors[number.floor_mod(tail_colors.size)]
    brush.at(x, horizon - 4.0, 1, () => paint_plane(brush, tail))
  })
}

fn paint_cloud(brush: Brush, x: F64, y: F64) {
  brush.box("#ffd9cf38", x, y, 120.0, 9.0, radius: 5.0)
  brush.box("#ffd9cf28", x + 44.0, y + 11.0, 104.0, 6.0, radius: 3.0)
}

fn paint_tower(brush: Brush, x: F64) {
  brush.box("#6b4a7c", x - 5.0, 56.0, 10.0, horizon - 56.0)
  brush.shape("#6b4a7c", [(x - 16.0, 42.0), (x + 16.0, 42.0), (x + 10.0, 60.0), (x - 10.0, 60.0)])
  brush.box("#ffdf9e", x - 11.0, 46.0, 22.0, 5.0)
  brush.box("#6b4a7c", x - 44.0, horizon - 11.0, 96.0, 11.0)
}

fn paint_plane(brush: Brush, tail: Str) {
  brush.shape(tail, [(-74.0, -36.0), (-62.0, -36.0), (-38.0, -6.0), (-66.0, -6.0)])
  brush.shape("#e9def0", [(-74.0, -9.0), (-30.0, -9.0), (-30.0, 8.0), (-44.0, 6.0)])
  brush.box("#e9def0", -44.0, -9.0, 118.0, 17.0, radius: 8.5)
  for window in 0..11 { brush.disc("#55507f", -34.0 + 8.5 * F64(window), -3.0, 1.5) }
  brush.box("#55507f", 61.0, -6.0, 9.0, 4.0, radius: 2.0)
  brush.shape("#b9aacb", [(22.0, 2.0), (-4.0, 2.0), (-26.0, 12.0), (-14.0, 12.0)])
  brush.box(tail, 4.0, 6.0, 18.0, 8.0, radius: 4.0)
  for x in [-4.0, 54.0] { brush.line("#2b2747", 4.0, [(x, 10.0), (x, 15.0)]) }
}

fn paint_sign(brush: Brush, x: F64, text: Str) {
  for side in [-44.0, 44.0] { brush.box("#151a2e", x + side - 1.0, 10.0, 2.0, 12.0) }
  brush.box("#151a2e", x - 64.0, 20.0, 128.0, 25.0, radius: 4.0)
  brush.label("#ffcf3f", 13, text, x, 33.0)
}
