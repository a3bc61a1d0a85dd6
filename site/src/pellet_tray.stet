// The dialog in which a pellet is opened.
import browser
import widgets/dialog

import ./art/paint { Point }
import ./dissection { Dissection }
import ./rules/notebook { FoundPellet }
import ./state/game
import ./state/projector
import ./words/diary

pub view PelletTray() {
  if game.examined is some(pellet) { <Tray pellet={pellet} key={pellet.night}/> }
}

view Tray(pellet: FoundPellet) {
  var work = Dissection(pellet, game.has_opened(pellet))
  var is_pressed = false

  fn rub(event: PointerEvent) {
    scale = dissection.width / event.width
    to = Point { x: event.x * scale, y: event.y * scale }
    @work.rub(Point { x: to.x - event.dx * scale, y: to.y - event.dy * scale }, to)
    if @work.is_open() { game.mark_opened(pellet) }
  }

  fn open_or_close() {
    if game.has_opened(pellet) { game.examine(none) } else { game.mark_opened(pellet) }
  }

  fn animate(canvas: HTMLCanvasElement) {
    pen = canvas.get_context("2d") else return
    var last_frame = await Window.next_frame()
    loop {
      @work.draw(pen)
      frame = await Window.next_frame()
      if game.has_opened(pellet) { @work.open() }
      @work.advance(if projector.wants_stillness() { 1.0 } else { (frame - last_frame) / 1000.0 })
      last_frame = frame
    }
  }

  <dialog.Dialog class="tray" aria-label="A pellet" on.close={game.examine(none)}>
    <h2>"The pellet from night {pellet.night}"</h2>
    <canvas
      width="1280"
      height="800"
      role="img"
      aria-label="The pellet, on a tray"
      on.pointerdown={
        @is_pressed = true
        rub(event)
      }
      on.pointermove={if @is_pressed { rub(event) }}
      on.pointerup={@is_pressed = false}
      on.pointercancel={@is_pressed = false}
      on.mount={await animate(element)}
    ></canvas>
    <footer>
      <p role="status">
        if game.has_opened(pellet) {
          <strong class="contents">{diary.contents_of(pellet.prey)}</strong>
          " {diary.meaning_of(pellet.prey)}"
        } else {
          "She coughs up the fur and bones of all that she eats. Drag across it to see what's inside."
        }
      </p>
      <button on.click={open_or_close()}>
        if game.has_opened(pellet) { "Put it away" } else { "Tease it apart" }
      </button>
    </footer>
  </dialog.Dialog>
}
