// The canvas.
import browser
import ./paint/camera { Camera }
import ./paint/cow { Cow }
import ./paint/creature { draw_creature }
import ./paint/ice_picture { IcePicture }
import ./paint/land
import ./paint/pen { Pen, placed }
import ./paint/sky { Light, draw_sky }
import ./rules/anatomy { figure_of, frozen_pose }
import ./rules/build { Build }
import ./rules/dig { Dig }
import ./rules/footprint { bed_for }

pub view Stage() {
  <canvas id="stage" role="img" aria-label="The ice" on.mount={await animate(element)}></canvas>
}

fn animate(canvas: HTMLCanvasElement) {
  pen = canvas.get_context("2d") else return
  dig = Dig(Build.ordinary(), 1)
  picture = IcePicture(dig.ice)
  bed = bed_for(dig.sleeper.born)
  loop {
    seconds = (await Window.next_frame()) / 1000.0
    camera = fit(canvas, pen)
    draw_sky(pen, camera, Light {}, seconds)
    land.draw_mountains(pen, camera)
    Cow {}.draw_body(pen, seconds)
    picture.draw_back(pen)
    placed(pen, bed.origin, bed.scale, () => {
      draw_creature(pen, figure_of(dig.sleeper.build, frozen_pose), 32, false)
    })

    picture.draw_front(pen)
    land.draw_glacier(pen)
    land.draw_ground(pen, camera)
    Cow {}.draw_head(pen, seconds, none)
  }
}

// Gives the canvas as many pixels as it takes up, and sets the pen to draw in the scene's units.
fn fit(canvas: HTMLCanvasElement, pen: Pen) -> Camera {
  (width, height) = (F64(canvas.client_width), F64(canvas.client_height))
  sharpness = min(window.device_pixel_ratio, 2.0)
  (across, down) = ((width * sharpness).to_int_clamped(), (height * sharpness).to_int_clamped())
  if canvas.width != across or canvas.height != down {
    canvas.width = across
    canvas.height = down
  }

  camera = Camera(width, height)
  scale = camera.scale * sharpness
  pen.set_transform(scale, 0, 0, scale, -camera.low.x * scale, -camera.low.y * scale)
  pen.line_cap = :round
  pen.line_join = :round
  camera
}
