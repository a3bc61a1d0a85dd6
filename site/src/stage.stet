// The canvas, and the loop that keeps it drawn.
import browser

import ./art/paint { Point, blend }
import ./art/scene { Scene }
import ./staging
import ./state/game
import ./state/projector

// Where the pointer last was, in the scene's units.
var pointer = Point { x: 392.0, y: 200.0 }

// She watches the pointer all over the page, and not just inside her picture.
fn follow_pointer(canvas: HTMLCanvasElement) {
  document.on_pointermove(move => {
    box = canvas.get_bounding_client_rect()
    scale = paint.width / max(box.width, 1.0)
    @pointer = Point { x: (move.client_x - box.left) * scale, y: (move.client_y - box.top) * scale }
  })
}

fn animate(canvas: HTMLCanvasElement) {
  pen = canvas.get_context("2d") else return
  follow_pointer(canvas)

  // These two trail behind what they follow, so that nothing jumps.
  var watched = @pointer, door = door_wanted()
  var last_frame = await Window.next_frame()
  loop {
    frame = await Window.next_frame()
    elapsed = (frame - last_frame) / 1000.0
    last_frame = frame
    watched = watched.toward(@pointer, min(1.0, 9.0 * elapsed))
    door = blend(door, door_wanted(), min(1.0, 2.0 * elapsed))

    seconds = if projector.wants_stillness() { 0.0 } else { frame / 1000.0 }

    fit_to_screen(canvas)
    scene.draw(pen, Scene { ..current_scene(watched, seconds), door }, seconds)
  }
}

// Gives the canvas as many pixels as it covers, so that it's sharp and no work is wasted.
fn fit_to_screen(canvas: HTMLCanvasElement) {
  pixels = F64(canvas.client_width) * min(window.device_pixel_ratio, 2.0)
  sixteenths = (pixels / 16.0).ceil().to_int_clamped(20, 160)
  if canvas.width == 16 * sixteenths { return }
  canvas.width = 16 * sixteenths
  canvas.height = 9 * sixteenths
}

fn door_wanted() -> F64 {
  if game.now.is_free { 1.0 } else { 0.0 }
}

fn current_scene(watched: Point, seconds: F64) -> Scene {
  if projector.showing is some(showing) {
    return showing.film.scene_at(F64((Clock.now() - showing.began).ms()) / 1000.0)
  }

  if game.now.spring_visit is some(visit) {
    return staging.in_spring(game.now, visit.ending, watched, seconds)
  }

  staging.at_dusk(game.now, game.tonight, watched, seconds)
}

fn description() -> Text {
  if game.now.is_spring() { return "The aviary on a spring morning." }
  door = if game.now.is_free { "open" } else { "shut" }
  owl = if staging.resting_place(game.now) is none {
    "She's nowhere to be seen"
  } else {
    "She's there"
  }

  "The aviary, with its door {door}. {owl}."
}

pub view Stage() {
  <canvas
    class="stage"
    id="stage"
    width="1600"
    height="900"
    role="img"
    aria-label={description()}
    on.pointerup={projector.skip_film()}
    on.mount={await animate(element)}
  ></canvas>
}
