// Times the film of a move, and the moment after it in which no other is taken.
import ../film { Film }
import ../rules/notebook { Notebook }

// `before` is the notebook as it stood before the move.
pub data Showing { film: Film, before: Notebook, began: Moment }

// No move is taken for this long after a film, since a press that was meant to skip it may come
// twice, or just too late.
const grace = 400ms

pub var showing: Showing? = none

internal fn is_busy() -> Bool { @showing is not none or wait_out_grace.running }

internal action show(film: Film, before: Notebook) {
  restart if running

  if not wants_stillness() {
    @showing = Showing { film, before, began: Clock.now() }

    // On a narrow screen, the picture is well above the button.
    if Window.matches_media("(max-width: 56rem)") { Window.scroll_into_view("stage") }
    await sleep(Duration.from_ms((1000.0 * film.seconds()).to_int_clamped()))
    @showing = none
  }

  wait_out_grace()
}

pub fn skip_film() {
  if @showing is none { return }
  show.stop()
  @showing = none
  wait_out_grace()
}

// Unlike a skip, this lets the next move be made at once.
internal fn switch_off() {
  @showing = none
  show.stop()
  wait_out_grace.stop()
}

action wait_out_grace() {
  restart if running

  await sleep(grace)
}

pub fn wants_stillness() -> Bool { Window.matches_media("(prefers-reduced-motion: reduce)") }
