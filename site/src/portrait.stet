// A child's face and name, for lists.
import browser
import ./child { Child }
import ./paint/brush { Brush }
import ./paint/face { paint_head }

fn paint_portrait(canvas: HTMLCanvasElement, child: Child) {
  pen = canvas.get_context("2d") else return
  brush = Brush { pen, width: 54.0 }
  pen.scale(2, 2)
  brush.disc(child.shirt, 27.0, 27.0, 27.0)
  brush.disc("#ffffff55", 27.0, 27.0, 27.0)
  brush.at(28.0, 30.0, 1, () => paint_head(brush, child, 0.0))
}

pub view Portrait(child: Child) {
  <span class="portrait">
    <canvas
      key={child.name}
      width="108"
      height="108"
      aria-hidden="true"
      on.mount={paint_portrait(element, child)}
    ></canvas>
    {child.title}
  </span>
}
