// Reads the canvas as a player would, by its colors. Places are in the picture's own units, in
// which it's 640 high, and 960 wide or 540 on a phone.
import test_tabs { BoundingBox, BrowserTab, TestColor, css }
import ../child { Child }
import ../race { Heading, Runner }

pub data Picture { tab: BrowserTab, box: BoundingBox, width: F64 }

pub fn picture_in(tab: BrowserTab) -> Picture {
  box = tab.bounding_box(css("#hall"))
  width: F64 = if box.width > box.height { 960.0 } else { 540.0 }
  Picture { tab, box, width }
}

// How far something goes in the picture, at this velocity.
pub fn Picture.distance(self, velocity: F64, ms: Int) -> F64 {
  velocity * F64(ms) * @width / 44_000.0
}

// A child who leaves one side comes back at the other, a lap behind.
pub fn Picture.lap(self) -> F64 { @width * 17.0 / 16.0 }

// Where a child's middle should be, once she has gone this many ticks across the view.
pub fn Picture.middle_after(self, runner: Runner, ticks: Int) -> F64 {
  (@width * F64(runner.start) / 100.0 + @distance(1.0, ticks)).floor_mod(@lap())
}

// `down` is measured from the top of the lane.
fn Picture.pixel(self, lane: Int, x: F64, down: F64) -> TestColor {
  y = F64(140 + 106 * lane) + down
  @tab.color_at(css("#hall"), x * @box.width / @width, y * @box.height / 640.0)
}

pub fn Picture.color(self, lane: Int, x: Int, down: Int) -> Text {
  @color_at(lane, F64(x), F64(down))
}

fn Picture.color_at(self, lane: Int, x: F64, down: F64) -> Text {
  color = @pixel(lane, x, down)
  "#{color.r.hex(2)}{color.g.hex(2)}{color.b.hex(2)}"
}

// Whether there's nothing but a panel where a child's legs would be.
pub fn Picture.is_bare_panel(self, lane: Int, x: Int) -> Bool {
  List.filled_by(15, step => x - 20 + 4 * step).all(across => @is_steel(lane, across))
}

// The browser dithers the shading of a panel's pale blue steel, so it has no exact color.
pub fn Picture.is_steel(self, lane: Int, x: Int) -> Bool {
  [62, 72, 82].all(down => {
    color = @pixel(lane, F64(x), F64(down))
    100 < color.r < color.g < color.b and 25 < color.b - color.r < 52
  })
}

// The colors from one arrow to the next, or beyond, on the top belt, which change as it moves.
pub fn Picture.arrow_colors(self) -> List<Text> {
  List.filled_by(12, step => @color(0, 100 + 5 * step, 27))
}

// Which way the arrow whose left edge is at x points: 1 for right, and -1 for left.
pub fn Picture.arrow_sign(self, lane: Int, x: Int) -> Int {
  [1, -1].first_where(sign => @color(lane, x + 3 - 8 * sign, 20) == "#ffcf3f")
    else panic("no arrow")
}

// The arrows of the player's own belt stay put in the view, and have their tips 5 to one side.
pub fn Picture.own_arrow_sign(self) -> Int {
  x = @distance(2.0, Mark.own_arrow.gap)
  [1, -1].first_where(sign => @color_at(4, x + F64(5 * sign), 50.0) == "#ffcf3f")
    else panic("no arrow")
}

// The things that are repeated across the picture, with the ticks from one to the next. The
// player's own walkway is lane 4, and the windows are above lane 0.
pub table Mark  | color: Str | down: F64 | gap: Int {
  arrow         | "#ffcf3f"  | 27.0      | 2_750
  rail_mark     | "#8b7a3a"  | 52.0      | 2_750
  seam          | "#6f7a9e"  | 72.0      | 5_500
  tile          | "#585176"  | 100.0     | 2_200
  own_arrow     | "#ffcf3f"  | 50.0      | 2_750
  own_rail_mark | "#8b7a3a"  | 4.0       | 2_750
  own_seam      | "#39415f"  | 16.0      | 5_500
  window_frame  | "#1b2038"  | -60.0     | 5_500
  finish_square | "#ffffff"  | 10.0      | 2_750
}

// The left edge of the first whole mark after `from`. On `desktop` and `phone` a unit is two
// pixels, and this reads the middle of each.
pub fn Picture.find_mark(self, mark: Mark, lane: Int, from: F64) -> F64 {
  var x = from.floor() + 0.25, was_on_mark = true
  while x < from + @distance(1.0, mark.gap) + 2.0 {
    is_on_mark = @color_at(lane, x, mark.down + 0.25) == mark.color
    if is_on_mark and not was_on_mark { return x }
    was_on_mark = is_on_mark
    x += 0.5
  }

  panic("lane {lane} has no {mark.name} near {from}")
}

// Where the child in a lane has some of her shirt, unless she's out of view. Each pixel is slow to
// read, so the search can begin at `from`, and go round.
pub fn Picture.find_shirt(self, lane: Int, from: Int = 0) -> Int? {
  width = @width.to_int_clamped()
  for step in 0..width by 3 {
    x = (from + step) % width
    color = @color(lane, x, 44)
    if Child.all.any(child => child.shirt == color) { return x }
  }

  none
}

// The middle of a child's left-hand eye, as the picture has it. She has to be well in view.
pub fn Picture.find_eye(self, lane: Int, shirt: Int) -> (F64, F64) {
  for x in max(0, shirt - 30)..shirt + 45 {
    // However she bobs, her eyes cross one of these rows.
    for down in [10.25, 12.75] {
      across = F64(x) + 0.25
      if not @is_ink(lane, across, down) { continue }
      middle = across + middle_of_ink(step => @is_ink(lane, across + step, down))
      return (middle, down + middle_of_ink(step => @is_ink(lane, middle, down + step)))
    }
  }

  panic("the child in lane {lane} has no eyes")
}

// Who is in a lane, and where her shirt and her eye were found.
pub data Look { child: Child, shirt: Int, eye_x: F64, eye_down: F64 }

// She has to be well in view.
pub fn Picture.look_at(self, lane: Int) -> Look {
  shirt = @find_shirt(lane) else panic("nobody is in lane {lane}")
  child = Child.all.first_where(child => child.shirt == @color(lane, shirt, 44)) else never
  (eye_x, eye_down) = @find_eye(lane, shirt)
  Look { child, shirt, eye_x, eye_down }
}

pub fn Picture.look_at_all(self) -> List<Look> { List.filled_by(4, lane => @look_at(lane)) }

// Where a running child is. Her eyes are ahead of her middle, since she leans forward.
pub fn Picture.find_middle(self, lane: Int, heading: Heading) -> F64 {
  @look_at(lane).eye_x - eye_offset(heading)
}

// How far her bob has lifted the running child whose middle is here, from 0 to 4.
pub fn Picture.find_lift(self, lane: Int, middle: F64, heading: Heading) -> F64 {
  near_eye = (middle + eye_offset(heading)).to_int_clamped()
  13.5 - @find_eye(lane, near_eye + 27).1
}

// The highest spot of a child who's well in view, found by climbing her hair and her hat.
pub fn Picture.find_crown(self, lane: Int, child: Child, middle: Int) -> (Int, Int) {
  colors: List<Text> = [child.hair, child.shirt, "#e6dbff"]
  var crown = (middle, 0)
  for down in reverse -40..0 {
    // One row may have none of her colors, where two of them blend.
    if down < crown.1 - 2 { break }
    nearest_first =
      List.filled_by(61, step => crown.0 + (if step % 2 == 0 { step } else { -step }) / 2)
    if nearest_first.first_where(x => colors.has(@color(lane, x, down))) is some(x) {
      crown = (x, down)
    }
  }

  crown
}

// Where a spot is in the window.
pub fn Picture.in_window(self, lane: Int, x: Int, down: Int) -> (F64, F64) {
  scale = @box.height / 640.0
  (@box.x + scale * F64(x), @box.y + scale * F64(140 + 106 * lane + down))
}

// How far ahead of her middle the front shoe reaches, of a child who's running on solid floor.
pub fn Picture.find_toe(self, lane: Int, middle: F64) -> Int {
  for ahead in reverse 0..30 {
    is_shoe = [73.5, 76.0, 78.5, 81.0, 83.0].any(
      down => @color_at(lane, middle + F64(ahead), down) == "#ffffff"
    )

    if is_shoe { return ahead }
  }

  panic("the child in lane {lane} has no shoes")
}

pub table eye_offset(heading: Heading) -> F64 {
  :forward  => 11.0
  :backward => -19.5
}

fn Picture.is_ink(self, lane: Int, x: F64, down: F64) -> Bool {
  @color_at(lane, x, down) == "#221a26"
}

// How far it is to the middle of a run of ink, from a point in it.
fn middle_of_ink(is_ink_at: fn(F64) -> Bool) -> F64 {
  var low = 0.0, high = 0.0
  while is_ink_at(low - 0.5) { low -= 0.5 }
  while is_ink_at(high + 0.5) { high += 0.5 }
  (low + high) / 2.0
}
