// The canvas, and the loop that runs the game and paints it.
import browser
import vectors { vec2 }
import extra/gestures
import ./bests
import ./echoes
import ./game
import ./paint/brush { Brush }
import ./paint/yard { errand_at }
import ./rules/scorecard { lamp_count }
import ./scene { chalk_in, paint_scene }
import ./viewpoint
import ./words { counts_in_words }

// A hidden tab gets no frames, so a long gap counts as a short one.
const longest_frame = 0.1

// An arrow key does what a drag across a tenth of this many pixels would.
const key_frame = 300.0

var pointers = gestures.Pointers()

live description = match game.screen {
  :welcome => "A teacup passes through a flat town"
  :town | :seeking | :briefing | :summary =>
    "The town from above, with {bests.lamps} of the lighthouse's {lamp_count} lamps lit"
  :watching => if game.counts_in_sight is some(counts) {
    ending = if chalk_in(game.round) == :lit { ", and the chalk is lit" } else { "" }
    "The square, where the slice has {counts_in_words(counts)}{ending}"
  } else {
    "The square, hidden by fog"
  }
  :naming => if game.attempt.outcome == :missed {
    "The square, which is empty"
  } else {
    "The square, where your slice has {counts_in_words(game.attempt.slice.counts())}"
  }
  :reveal => "The town from the side, with {game.request.pass.solid.title} passing through"
}

pub view Stage() {
  <canvas
    role="img"
    aria-label={@description}
    tabindex={if game.round.shows_solid() { 0 } else { none }}
    on.mount={await animate(element)}
    on.pointerdown={if event.button == 0 { press(event) }}
    on.pointermove={if @pointers.move(event) is some(motion) { viewpoint.steer(motion) }}
    on.pointerup={@pointers.lift(event)}
    on.pointercancel={@pointers.cancel(event)}
    on.keydown={steer_by_key(event)}
    on.wheel={
      event.prevent_default()
      viewpoint.steer(gestures.wheel(event, always_zooms: true))
    }
  ></canvas>
}

fn press(event: PointerEvent) {
  match game.screen {
    :town => choose_yard_under(event)
    :watching => game.freeze()
    :welcome | :reveal => @pointers.press(event)
    :seeking | :briefing | :naming | :summary => {}
  }
}

fn steer_by_key(event: KeyEvent) {
  motion = gestures.key(event, key_frame, key_frame) else return
  event.prevent_default()
  viewpoint.steer(motion)
}

fn choose_yard_under(event: PointerEvent) {
  lens = viewpoint.camera.lens(event.width, event.height)
  place = lens.place_at(vec2(event.x, event.y)) else return
  if errand_at(place) is some(errand) { game.choose(:citizen(errand)) }
}

// The game moves on and is painted in the same frame, so a press keeps the slice that was seen.
fn animate(canvas: HTMLCanvasElement) {
  claim before Window.next_frame() {
    after game.advance(_) returned _ { paint_scene returned _ }
  }

  pen = canvas.get_context("2d") else return
  var last_frame = await Window.next_frame()
  loop {
    paint_scene(fitted_brush(canvas, pen), game.round, game.tick_on_show, echoes.recent)
    now = await Window.next_frame()
    game.advance(min((now - last_frame) / 1000.0, longest_frame))
    last_frame = now
  }
}

// Gives the canvas as many pixels as it has on the screen, up to a limit that keeps phones quick.
fn fitted_brush(canvas: HTMLCanvasElement, pen: CanvasRenderingContext2D) -> Brush {
  density = min(window.device_pixel_ratio, 2.0)
  (width, height) = (F64(canvas.client_width), F64(canvas.client_height))
  (columns, rows) =
    ((width * density).to_int_clamped(1, 8192), (height * density).to_int_clamped(1, 8192))
  if canvas.width != columns { canvas.width = columns }
  if canvas.height != rows { canvas.height = rows }
  pen.set_transform(density, 0, 0, density, 0, 0)
  pen.line_join = :round
  pen.line_cap = :round
  Brush { pen, lens: viewpoint.camera.lens(width, height) }
}
