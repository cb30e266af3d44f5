import browser
import ./paint/creature { draw_fitted }
import ./rules/anatomy { Pose, figure_of }
import ./rules/build { Build }
import ./rules/point { xy }

const size = xy(400.0, 300.0)

// A canvas is painted once, as it appears, so its key has all that's painted.
pub view Portrait(build: Build, hue: Int) {
  <canvas
    key={(copy build, hue)}
    width="400"
    height="300"
    aria-hidden="true"
    on.mount={paint(element, build, hue)}
  ></canvas>
}

fn paint(canvas: HTMLCanvasElement, build: Build, hue: Int) {
  pen = canvas.get_context("2d") else return
  pen.line_cap = :round
  pen.line_join = :round
  draw_fitted(pen, figure_of(build, Pose { stride: 9.0 }), hue, true, size / 2.0, size * 0.94)
}
