// A whole child, facing right, with the origin on the ground between her feet. She's painted from
// her looks and her pose alone.
import math { tau }
import ../child { Child }
import ../motion { Pose, stride_length }
import ./brush { Brush }
import ./face { paint_head }

const hip = -27.0
const shoulder = -53.0
const head = -73.0
const bob_height = 4.0

// How far her limbs have swung, from -1 to 1.
fn swing_of(pose: Pose) -> F64 {
  :running(phase) = pose else return 0.0
  (tau * F64(phase) / F64(stride_length)).sin()
}

pub fn paint_figure(brush: Brush, child: Child, pose: Pose) {
  swing = swing_of(pose)
  lean = if pose is :running(_) { 5.0 } else { 0.0 }
  brush.at(0.0, -bob_height * swing.abs(), 1, () => {
    paint_arm(brush, child, pose, lean + 3.0, -swing)
    paint_leg(brush, child, 3.0, swing)
    paint_leg(brush, child, -3.0, -swing)
    brush.box("#20263f", lean - 22.0, shoulder - 2.0, 16.0, 21.0, radius: 6.0)
    brush.box(child.shirt, lean - 22.0, shoulder + 7.0, 8.0, 3.0)
    brush.line(child.shirt, 21.0, [(0.0, hip - 7.0), (lean, shoulder + 3.0)])
    brush.at(1.6 * lean, head, 1, () => paint_head(brush, child, 1.0 - 2.0 * swing.abs()))
    paint_arm(brush, child, pose, lean - 3.0, swing)
  })
}

fn paint_arm(brush: Brush, child: Child, pose: Pose, x: F64, swing: F64) {
  (elbow, hand) = match pose {
    :standing => ((x, shoulder + 11.0), (x + 2.0, shoulder + 20.0))
    :cheering => ((6.0 * x, shoulder - 6.0), (8.5 * x, shoulder - 22.0))
    :running(_) => {
      bend = reach((x, shoulder), 1.15 * swing - 0.1, 12.0)
      (bend, reach(bend, 0.9 * swing + 1.6, 11.0))
    }
  }

  brush.line("#00000030", 8.5, [(x, shoulder), elbow, hand])
  brush.line(child.skin, 6.0, [elbow, hand])
  brush.line(child.shirt, 7.0, [(x, shoulder), elbow])
}

fn paint_leg(brush: Brush, child: Child, x: F64, swing: F64) {
  knee = reach((x, hip), 0.95 * swing, 13.0)
  foot = reach(knee, 0.95 * swing - 0.8 * swing.abs(), 12.0)
  brush.line(child.skin, 6.0, [knee, foot])
  brush.line("#20263f", 8.5, [(x, hip), knee])
  brush.line("#ffffff", 5.5, [foot, (foot.0 + 5.5, foot.1)])
}

// The far end of a limb. An angle of 0 hangs straight down, and a larger one swings forward.
fn reach(joint: (F64, F64), angle: F64, length: F64) -> (F64, F64) {
  (joint.0 + length * angle.sin(), joint.1 + length * angle.cos())
}
