// Reads the canvas as a player would, by its colors. Places are in the picture's own units, in
// which it's 960 wide and 640 high.
import test_tabs { BrowserTab, TestColor, css }
import ./child { Child }

// A whole stride takes 560 ms, so a child is in the same pose before and after. In that time, a
// speed of 1 covers this many of the picture's units.
pub const units_per_stride = 560.0 * 960.0 / 44_000.0

pub data Picture { tab: BrowserTab, scale: F64 }

pub fn picture_in(tab: BrowserTab) -> Picture {
  Picture { tab, scale: tab.bounding_box(css("#hall")).height / 640.0 }
}

// `down` is measured from the top of the lane.
fn Picture.pixel(self, lane: Int, x: Int, down: Int) -> TestColor {
  y = 140 + 106 * lane + down
  @tab.color_at(css("#hall"), F64(x) * @scale, F64(y) * @scale)
}

pub fn Picture.color(self, lane: Int, x: Int, down: Int) -> Text {
  color = @pixel(lane, x, down)
  "#{color.r.hex(2)}{color.g.hex(2)}{color.b.hex(2)}"
}

// Whether there's nothing but the pale blue steel of a panel where a child's legs would be. The
// browser dithers a panel's shading, so it has no exact color.
pub fn Picture.is_bare_panel(self, lane: Int, x: Int) -> Bool {
  [62, 72, 82].all(down => List.filled_by(15, step => x - 20 + 4 * step).all(across => {
    color = @pixel(lane, across, down)
    100 < color.r < color.g < color.b and 25 < color.b - color.r < 52
  }))
}

// Finds the child in a lane by her shirt, and gives its left edge. Her arm may cover most of it.
pub fn Picture.find_child(self, lane: Int) -> (Child, Int) {
  for x in 0..960 by 3 {
    color = @color(lane, x, 44)
    child = Child.all.first_where(child => child.shirt == color) else continue
    return (child, @first_of(color, lane, x - 30, 44))
  }

  panic("nobody is in lane {lane}")
}

// The left edge of one of a belt's arrows, on the side of the picture that the child isn't on.
pub fn Picture.find_arrow(self, lane: Int, child_x: Int) -> Int {
  some_arrow = @first_of("#ffcf3f", lane, if child_x < 480 { 700 } else { 100 }, 27)

  // That may have been the middle of an arrow, so this goes on to the next.
  @first_of("#ffcf3f", lane, some_arrow + 30, 27)
}

// Which way the arrow whose left edge is at x points: 1 for right, and -1 for left.
pub fn Picture.arrow_sign(self, lane: Int, x: Int) -> Int {
  if @first_of("#ffcf3f", lane, x - 20, 20) < x { 1 } else { -1 }
}

// The arrows of the player's own belt are at every 60 units, and have their tips 5 to one side.
pub fn Picture.own_arrow_sign(self) -> Int {
  [1, -1].first_where(sign => @color(4, 120 + 5 * sign, 50) == "#ffcf3f") else panic("no arrow")
}

// How far a child's eyes are to the right of her shirt's edge, and below the top of her lane.
pub fn Picture.find_eyes(self, lane: Int) -> (Int, Int) {
  left = @find_child(lane).1
  for down in 4..20 {
    for x in left - 30..left + 40 {
      if @color(lane, x, down) == "#221a26" { return (x - left, down) }
    }
  }

  panic("the child in lane {lane} has no eyes")
}

fn Picture.first_of(self, color: Str, lane: Int, from: Int, down: Int) -> Int {
  for x in from..from + 70 {
    if @color(lane, x, down) == color { return x }
  }

  panic("lane {lane} has no {color} near {from}")
}
