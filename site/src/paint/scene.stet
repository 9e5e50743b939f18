// Paints a whole shot, from the back to the front.
import ../motion { Shot, Track }
import ../race { lane_count }
import ./brush { Brush }
import ./figure { paint_figure }
import ./terminal { paint_terminal, wall_height }
import ./walkway { lane_height, paint_belt, paint_own_walkway, paint_panel }

// How far below the top of her lane a child stands.
const ground = 85.0

pub fn lane_top(lane: Int) -> F64 { wall_height + F64(lane) * lane_height }

pub fn paint_scene(brush: Brush, shot: Shot) {
  paint_terminal(brush, shot.camera)
  for lane, track in shot.tracks {
    paint_belt(brush, track, lane_top(lane))
    paint_child(brush, track, lane_top(lane))
    paint_panel(brush, track, lane_top(lane))
  }

  paint_own_walkway(brush, shot, lane_top(lane_count))
}

fn paint_child(brush: Brush, track: Track, top: F64) {
  brush.at(brush.units(track.child_in_view()), top + ground, track.heading.sign, () => {
    paint_figure(brush, track.child, track.pose)
  })
}
