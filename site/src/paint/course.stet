// What's added for the race on solid floor: its lines, its medals and the winner's confetti.
import browser
import random
import ../showdown { course_length, start_line }
import ./brush { Brush }

const medal_colors: List<Text> = ["#ffcf3f", "#dfe5f2", "#e09a5e", "#8f9abd"]
const confetti_colors: List<Text> = ["#ffcf3f", "#ff5a5f", "#2fd08a", "#3d9bff", "#ff8fd0"]

const square = 8.0

pub fn paint_lines(brush: Brush, top: F64) {
  brush.box("#ffffffd0", brush.units(start_line) - 2.0, top + 6.0, 4.0, 10.0 * square)
  finish = brush.units(start_line + course_length)
  for row in 0..10 {
    for column in 0..3 {
      color = if (row + column) % 2 == 0 { "#ffffff" } else { "#151a2e" }
      brush.box(color, finish + square * F64(column), top + 6.0 + square * F64(row), square, square)
    }
  }
}

pub fn paint_medal(brush: Brush, place: Int, x: F64, y: F64) {
  brush.disc("#151a2e", x, y, 18.0)
  brush.disc(medal_colors[place], x, y, 15.0)
  brush.label("#151a2e", 19, "{place + 1}", x, y + 1.0)
}

// The seed is fixed, so each scrap follows the same path from one frame to the next.
pub fn paint_confetti(brush: Brush, x: F64, y: F64, ms: Int) {
  var rng = random.new(7)
  seconds = F64(ms) / 1000.0
  spread = 1.0 - (-3.0 * seconds).exp()
  brush.pen.global_alpha = (3.0 - seconds).clamp(0.0, 1.0)
  for scrap in 0..70 {
    across = (rng.float() - 0.65) * 340.0 * spread
    down = -rng.float() * 170.0 * spread + 34.0 * seconds * seconds
    flutter = (9.0 * seconds + F64(scrap)).sin().abs()
    color = confetti_colors[scrap % confetti_colors.size]
    brush.box(color, x + across, y + down, 7.0, 1.0 + 6.0 * flutter)
  }

  brush.pen.global_alpha = 1
}
