// The canvas, and the loop that keeps it drawn.
import browser

import ./art/aviary
import ./art/bird { Pose }
import ./art/paint { Point }
import ./art/scene { Scene }
import ./art/sky { Sky }

// Where the pointer last was, in the scene's units.
var pointer = Point { x: 392.0, y: 200.0 }

fn animate(canvas: HTMLCanvasElement) {
  pen = canvas.get_context("2d") else return
  loop {
    seconds = (await Window.next_frame()) / 1000.0
    gaze = Point {
      x: ((@pointer.x - 392.0) / 240.0).clamp(-1.0, 1.0),
      y: ((@pointer.y - 200.0) / 240.0).clamp(-1.0, 1.0),
    }

    owlet = Pose { at: aviary.perch, down: 1.0, gaze }
    sky = Sky { time_of_year: :autumn, weather: :clear, night: 1 }
    scene.draw(pen, Scene { sky, owls: [owlet] }, seconds)
  }
}

pub view Stage() {
  <canvas
    class="stage"
    width="1600"
    height="900"
    role="img"
    aria-label="An owlet in an aviary at dusk"
    on.pointermove={
      scale = paint.width / event.width
      @pointer = Point { x: event.x * scale, y: event.y * scale }
    }
    on.mount={await animate(element)}
  ></canvas>
}
