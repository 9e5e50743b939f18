// The walkways. Their panels and the floor's tiles are fixed to the floor, and their arrows and
// handrails move with the belt.
import ../motion { Shot, Track, marking_gap, view_span }
import ../race { Heading }
import ./brush { Brush }
import ./measures { belt_top, floor_top, height, lane_height, panel_top, rail_top }

// The ticks from one of a panel's seams to the next.
const seam_gap = 5_500

// What's behind a lane's child: the far rail and the belt.
pub fn paint_belt(brush: Brush, track: Track, top: F64) {
  brush.band("#7d88ab", top, belt_top)
  tall = (if track.is_stopped() { floor_top } else { rail_top }) - belt_top
  paint_treads(brush, track.markings_in_view(), track.belt_heading, top + belt_top, tall)
}

// What's in front of her. The panel and its handrail are lowered for the race on solid floor.
pub fn paint_panel(brush: Brush, track: Track, top: F64) {
  paint_floor(brush, track.camera, top + floor_top)
  if track.is_stopped() { return brush.band("#98a3c4", top + floor_top - 3.0, 4.0) }
  brush.shaded_band(["#c5cde3", "#98a3c4"], top + panel_top, floor_top - panel_top)
  brush.along_floor(track.camera, seam_gap, (x, _) => {
    brush.box("#6f7a9e", x - 1.0, top + panel_top, 2.0, floor_top - panel_top)
  })

  brush.band("#5b6588", top + floor_top - 3.0, 3.0)
  paint_handrail(brush, track.markings_in_view(), top + rail_top)
}

// The player's belt is the one that the camera rides, so its panel slides past its markings.
pub fn paint_own_walkway(brush: Brush, shot: Shot, top: F64) {
  paint_handrail(brush, 0, top)
  brush.shaded_band(["#7d88ab", "#59638a"], top + 8.0, 16.0)
  brush.along_floor(
    shot.camera,
    seam_gap,
    (x, _) => brush.box("#39415f", x - 1.0, top + 8.0, 2.0, 16.0),
  )
  paint_treads(brush, 0, shot.belt_heading, top + 24.0, height - top - 24.0)
  brush.at(brush.width / 2.0, height, 1, () => paint_player(brush))
}

// The arrows are lights, which go out when the belt stops.
fn paint_treads(brush: Brush, offset: Int, heading: Heading?, top: F64, tall: F64) {
  brush.shaded_band(["#394263", "#505b82"], top, tall)
  each_marking(brush, offset, x => {
    brush.box("#2c3350", x + brush.units(marking_gap) / 2.0 - 1.0, top, 2.0, tall)
    if heading is some(way) {
      brush.at(x, top + tall / 2.0, way.sign, () => paint_arrow(brush))
    }
  })
}

fn paint_arrow(brush: Brush) {
  brush.line("#ffcf3f", 4.0, [(-5.0, -9.0), (5.0, 0.0), (-5.0, 9.0)])
}

fn paint_handrail(brush: Brush, offset: Int, top: F64) {
  brush.band("#0d101d", top, panel_top - rail_top)
  each_marking(brush, offset, x => brush.box("#8b7a3a", x - 6.0, top + 3.0, 12.0, 2.5))
}

fn each_marking(brush: Brush, offset: Int, paint: fn(F64)) {
  for number in -1..=view_span / marking_gap { paint(brush.units(offset + number * marking_gap)) }
}

fn paint_floor(brush: Brush, camera: Int, top: F64) {
  tall = lane_height - floor_top
  brush.band("#4b4566", top, tall)
  brush.along_floor(camera, 2_200, (x, _) => brush.box("#585176", x, top, brush.units(1_100), tall))
  brush.band("#00000038", top, 4.0)
}

// The player looks down on their own shoes and suitcase.
fn paint_player(brush: Brush) {
  for x in [-40.0, -14.0] {
    brush.box("#f4f1e8", x, -36.0, 22.0, 50.0, radius: 11.0)
    brush.box("#d9484d", x + 1.5, -26.0, 19.0, 40.0, radius: 6.0)
    for y in [-19.0, -13.0, -7.0] { brush.box("#f4f1e8", x + 6.0, y, 10.0, 2.0) }
  }

  brush.line("#c5cde3", 4.0, [(42.0, -40.0), (42.0, -58.0), (68.0, -58.0), (68.0, -40.0)])
  brush.box("#1f8f9c", 22.0, -44.0, 66.0, 60.0, radius: 9.0)
  brush.box("#f4f1e8", 33.0, -32.0, 44.0, 21.0, radius: 4.0)
  brush.label("#151a2e", 14, "YOU", 55.0, -20.5)
}
