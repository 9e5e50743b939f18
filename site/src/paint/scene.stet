// Paints a whole shot, from the back to the front.
import ../motion { Shot, Track, lap }
import ./brush { Brush }
import ./course { paint_confetti, paint_lines, paint_medal }
import ./figure { paint_figure }
import ./measures { ground, height, lane_top, own_walkway_top }
import ./terminal { paint_terminal }
import ./walkway { paint_belt, paint_own_walkway, paint_panel }

// No part of a child is farther than this from her middle.
const child_reach = 40.0

pub fn paint_scene(brush: Brush, shot: Shot) {
  // A child's speed could be worked out from her track, so no painter may choose a pose for her.
  claim before paint_figure(_, child, pose) {
    shot.tracks.any(track => track.child == child and track.pose == pose)
  }

  paint_terminal(brush, shot.camera)
  for lane, track in shot.tracks { paint_lane(brush, track, lane_top(lane)) }
  paint_own_walkway(brush, shot, own_walkway_top)
  if shot.cheered_ms > 0 and shot.tracks.find_where(track => track.place == 0) is some(lane) {
    x = brush.units(shot.tracks[lane].child_in_view())
    paint_confetti(brush, x, lane_top(lane), shot.cheered_ms)
  }

  if shot.dimness > 0 { brush.band("rgb(14 18 34 / {shot.dimness}%)", 0.0, height) }
}

fn paint_lane(brush: Brush, track: Track, top: F64) {
  // The panel goes in front of her legs.
  claim after paint_figure(_, _, _) returned _ { paint_panel(_, track, top) called }

  paint_belt(brush, track, top)
  if track.is_stopped() { paint_lines(brush, top) }
  paint_child(brush, track, top)
  paint_panel(brush, track, top)
  if track.place is some(place) {
    paint_medal(brush, place, brush.units(track.child_in_view()) - 58.0, top + 28.0)
  }
}

// A narrow picture can show a child leaving one side while she's already entering the other.
fn paint_child(brush: Brush, track: Track, top: F64) {
  for shift in [-lap, 0, lap] {
    x = brush.units(track.child_in_view() + shift)
    if not (-child_reach < x < brush.width + child_reach) { continue }
    brush.at(
      x,
      top + ground,
      track.heading.sign,
      () => paint_figure(brush, track.child, track.pose),
    )
  }
}
