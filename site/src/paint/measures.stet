// The picture's measurements, in its own units.
//
// The lanes' buttons and name tags lie over the canvas, and hall.stet places them by these too. So
// change a measurement here, and not in a painter, or taps will move out of line with the picture.
import ../race { lane_count }

pub const height = 640.0
pub const full_width = 960.0
pub const phone_width = 540.0

// The far wall comes first, then the four lanes, and the player's own walkway has what's left.
pub const wall_height = 140.0
pub const lane_height = 106.0

pub fn lane_top(lane: Int) -> F64 { wall_height + F64(lane) * lane_height }

pub const own_walkway_top = lane_top(lane_count)

// These are measured from the top of a lane. A child stands at `ground`.
pub const belt_top = 6.0
pub const rail_top = 48.0
pub const panel_top = 56.0
pub const tag_top = panel_top + 2.0
pub const ground = 85.0
pub const floor_top = 90.0

// A child's head rises up to 18 above her lane, so her button begins this far above it. That's also
// where the name tag of the lane behind ends. It has to grow if figure.stet makes her any taller.
pub const head_room = 20.0
pub const tag_height = lane_height - head_room - tag_top
