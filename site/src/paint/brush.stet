// The few shapes that the picture is made of. It always has the same height, and is narrower on a
// phone.
import browser
import math { tau }
import ../motion { view_span }

pub data Brush { pen: CanvasRenderingContext2D, width: F64 }

// Converts a distance along the floor to the picture's units.
pub fn Brush.units(self, ticks: Int) -> F64 { F64(ticks) * @width / F64(view_span) }

// Calls `paint` with each place in or near the view of something that's repeated every `gap` ticks
// along the floor, and with its number in the row.
pub fn Brush.along_floor(self, camera: Int, gap: Int, paint: fn(F64, Int)) {
  first = camera.floor_div(gap) - 1
  for number in first..=first + view_span / gap + 3 { paint(@units(number * gap - camera), number) }
}

// A stripe across the whole picture.
pub fn Brush.band(self, color: Str, top: F64, tall: F64) { @box(color, 0.0, top, @width, tall) }

pub fn Brush.shaded_band(self, colors: [Str], top: F64, tall: F64) {
  shading = @pen.create_linear_gradient(0, top, 0, top + tall)
  for index, color in colors {
    shading.add_color_stop(F64(index) / F64(colors.size - 1), color)
  }

  @pen.fill_style = shading
  @pen.fill_rect(0, top, @width, tall)
}

pub fn Brush.box(self, color: Str, left: F64, top: F64, wide: F64, tall: F64, radius: F64 = 0.0) {
  @pen.fill_style = color
  @pen.begin_path()
  @pen.round_rect(left, top, wide, tall, radius)
  @pen.fill()
}

pub fn Brush.oval(self, color: Str, x: F64, y: F64, across: F64, down: F64) {
  @pen.fill_style = color
  @pen.begin_path()
  @pen.ellipse(x, y, across, down, 0, 0, tau)
  @pen.fill()
}

pub fn Brush.disc(self, color: Str, x: F64, y: F64, radius: F64) {
  @oval(color, x, y, radius, radius)
}

pub fn Brush.line(self, color: Str, thickness: F64, points: [(F64, F64)]) {
  @pen.stroke_style = color
  @pen.line_width = thickness
  @pen.line_cap = :round
  @pen.line_join = :round
  @trace(points)
  @pen.stroke()
}

pub fn Brush.shape(self, color: Str, points: [(F64, F64)]) {
  @pen.fill_style = color
  @trace(points)
  @pen.fill()
}

fn Brush.trace(self, points: [(F64, F64)]) {
  @pen.begin_path()
  for point in points { @pen.line_to(point.0, point.1) }
}

// Writes bold text that's centered on a point.
pub fn Brush.label(self, color: Str, size: Int, text: Str, x: F64, y: F64) {
  @pen.fill_style = color
  @pen.font = "700 {size}px system-ui, sans-serif"
  @pen.text_align = :center
  @pen.text_baseline = :middle
  @pen.fill_text(text, x, y)
}

// Runs `paint` with its origin moved to a point. A `facing` of -1 mirrors what it paints.
pub fn Brush.at(self, x: F64, y: F64, facing: Int, paint: fn()) {
  @pen.save()
  @pen.translate(x, y)
  @pen.scale(facing, 1)
  paint()
  @pen.restore()
}
