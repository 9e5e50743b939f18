// A child's head, facing right and centered on the origin.
import ../child { Child }
import ./brush { Brush }

const ink = "#221a26"

// `bounce` is how far loose hair has swung, from -1 to 1.
pub fn paint_head(brush: Brush, child: Child, bounce: F64) {
  paint_hair_behind(brush, child, 2.5 * bounce)
  brush.disc(child.hair, -1.5, -1.5, 17.0)
  brush.oval(child.skin, 3.0, 3.0, 13.5, 13.0)
  brush.disc(child.skin, -9.5, 4.0, 3.5)
  brush.oval(child.hair, 1.0, -10.5, 13.5, 5.5)
  for x in [3.0, 11.5] { brush.oval(ink, x, 1.5, 1.7, 2.3) }
  brush.disc("#ff6b6b50", -1.0, 7.5, 3.2)
  brush.line(ink, 1.5, [(4.5, 8.5), (6.5, 10.3), (9.0, 10.3), (11.0, 8.5)])
  paint_hat(brush, child)
}

fn paint_hair_behind(brush: Brush, child: Child, swing: F64) {
  match child.style {
    :pigtails => {
      brush.line(child.hair, 8.0, [(-15.0, -6.0), (-23.0, -7.0), (-28.0, -2.0 + swing)])
      brush.line(child.hair, 8.0, [(-14.0, 5.0), (-21.0, 7.0), (-25.0, 12.0 + swing)])
    }
    :puffs => for x in [-14.0, 10.0] { brush.disc(child.hair, x, -15.0 + swing / 2.0, 8.5) }
    :ponytail => {
      brush.line(child.hair, 9.0, [(-13.0, -12.0), (-24.0, -12.0), (-31.0, -1.0 + swing)])
      brush.disc(child.shirt, -17.0, -12.0, 4.0)
    }
    :bob | :beanie => brush.box(child.hair, -20.0, -6.0, 24.0, 21.0 + swing / 2.0, radius: 7.0)
    :bun => brush.disc(child.hair, -11.0, -18.0, 8.0)
    :curls => for curl in 0..7 {
      angle = 2.5 + 0.48 * F64(curl)
      brush.disc(child.hair, 15.0 * angle.cos() - 1.0, 15.0 * angle.sin() - 1.0, 7.0)
    }
    :cap => {}
  }
}

fn paint_hat(brush: Brush, child: Child) {
  match child.style {
    :cap => {
      brush.oval(child.shirt, -1.0, -11.5, 16.5, 8.5)
      brush.line(child.shirt, 4.5, [(0.0, -6.5), (24.0, -6.5)])
    }
    :beanie => {
      brush.oval(child.shirt, -1.5, -12.0, 16.0, 9.0)
      brush.box("#e6dbff", -18.5, -10.0, 35.0, 6.0, radius: 3.0)
      brush.disc("#e6dbff", -6.0, -21.0, 4.5)
    }
    :bob | :bun | :curls =>
      brush.line(child.shirt, 3.5, [(-13.0, -6.0), (-7.0, -13.0), (1.0, -16.0)])
    :pigtails | :puffs | :ponytail => {}
  }
}
