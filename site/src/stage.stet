// The canvas, and the hand that sprinkles salt on it.
import browser
import ./game
import ./paint/camera { Camera }
import ./paint/pen { Pen }
import ./paint/scene { Scene }
import ./rules/grid { Cell, cell_at, column_of, distance_squared, row_of }
import ./rules/point { cell_under, xy }
import ./story { join_with_and }
import ./wishing

// A drag leaves a pinch each time that it has gone this many cells.
const pinch_spacing = 2

// A pointer that's down, and where it last sprinkled.
data Pour { pointer: Int, last: Cell? = none }

var hand: Cell? = none
var pour: Pour? = none

pub view Stage() {
  <canvas
    id="stage"
    role="application"
    tabindex="0"
    aria-label={
      if game.is_watching {
        "The raven’s ice. It isn’t yours to salt."
      } else {
        "The ice. The arrow keys move your hand, and Space sprinkles salt."
      }
    }
    class.salting={game.is_players_evening}
    on.mount={await animate(element)}
    on.pointerdown={
      if event.button == 0 and game.is_players_evening { @pour = Pour { pointer: event.id } }
      move_hand(event)
    }
    on.pointermove={move_hand(event)}
    on.pointerup={@pour = none}
    on.pointercancel={@pour = none}
    on.pointerleave={@hand = none}
    on.keydown={press_key(event)}
  ></canvas>
  <p id="under-hand" class="sr-only" aria-live="polite">{@hand.map(describe) else ""}</p>
}

fn describe(cell: Cell) -> Text {
  if not game.shot.ice.covers(cell) { return "No ice" }
  parts = game.footprint.parts_at(cell).map(part => "the {part.name}")
  if parts.is_empty() { "Ice" } else { "Ice over {join_with_and(parts)}" }
}

fn press_key(event: KeyEvent) {
  from = @hand else game.shot.tongue
  (across, down) = match event.key {
    "ArrowLeft" => (-1, 0)
    "ArrowRight" => (1, 0)
    "ArrowUp" => (0, -1)
    "ArrowDown" => (0, 1)
    " " => (0, 0)
    else => return
  }

  event.prevent_default()
  @hand = cell_at(column_of(from) + across, row_of(from) + down) else from
  if event.key == " " { game.sprinkle(from) }
}

// A button that's let go in another window is never reported.
task stop_pouring {
  loop {
    await Window.wait_for(["blur"])
    @pour = none
  }
}

// The picture and the pointer both go by this. In a zoomed window, other measures of the canvas
// differ by a fraction of a pixel, which is enough to give quite another view.
fn camera_of(canvas: HTMLCanvasElement) -> Camera {
  Camera(F64(canvas.client_width), F64(canvas.client_height))
}

fn move_hand(event: PointerEvent) {
  share = xy(event.x, event.y).over(xy(event.width, event.height))
  @hand = cell_under(camera_of(document.element("canvas#stage")).point_at(share))
  cell = @hand else return
  held = @pour else return
  is_too_near = held.last is some(last) and distance_squared(last, cell) < pinch_spacing.pow(2)
  if held.pointer != event.id or is_too_near { return }
  game.sprinkle(cell)
  @pour = Pour { pointer: event.id, last: cell }
}

fn animate(canvas: HTMLCanvasElement) {
  pen = canvas.get_context("2d") else return
  var scene = Scene(game.shot)
  var last_frame = await Window.next_frame()
  loop {
    now = await Window.next_frame()
    camera = fit(canvas, pen)
    scene.cut_to(game.shot)

    // A hidden tab gets no frames, so a long gap counts as a short one.
    scene.advance(
      min(now - last_frame, 500.0) / 1000.0,
      camera,
      if game.is_watching { none } else { @hand },
    )
    scene.draw(pen, camera, game.world.kin.hue, game.herd, wishing.granted, game.has_raven)
    last_frame = now
  }
}

// Gives the canvas as many pixels as it takes up, and sets the pen to draw in the scene's units.
fn fit(canvas: HTMLCanvasElement, pen: Pen) -> Camera {
  (width, height) = (F64(canvas.client_width), F64(canvas.client_height))
  sharpness = min(window.device_pixel_ratio, 2.0)
  (across, down) = ((width * sharpness).to_int_clamped(), (height * sharpness).to_int_clamped())
  if canvas.width != across or canvas.height != down {
    canvas.width = across
    canvas.height = down
  }

  camera = camera_of(canvas)
  scale = xy(F64(across), F64(down)).over(camera.high - camera.low)
  pen.set_transform(scale.x, 0, 0, scale.y, -camera.low.x * scale.x, -camera.low.y * scale.y)
  pen.line_cap = :round
  pen.line_join = :round
  camera
}
