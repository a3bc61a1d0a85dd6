// The warning that she's too light. The rules say when there is one, and this only draws it.
import browser
import icons { Icon }

import ./rules/night { low_weight }
import ./state/game
import ./state/projector

// After a reload, the browser would put back the old scroll position, and so scroll a warning away.
task take_over_scrolling { window.history.scroll_restoration = :manual }

pub view Warning() {
  weight = game.now.warning else return

  <div class="low-weight" id="warning" role="alert" on.mount={Window.scroll_into_view("warning")}>
    <h3><Icon name={icons.triangle_alert}/> " She's down to {weight} g"</h3>
    <p>
      if game.now.is_critical {
        "She's too weak for another night like that. She has to come indoors now."
      } else {
        "Under {low_weight} g is too light. "
        if game.now.needs_hand_feeding() {
          "Feed her in plain sight tonight, so that she dares to eat well, "
        } else {
          "Feed her well tonight, "
        }
        "or nurse her indoors, which is safe but makes her fonder of you."
      }
      if game.now.would_winter_indoors() { " She would stay in until spring." }
    </p>
    <button disabled={projector.showing is not none} on.click={game.play(:bring_back)}>
      "Bring her back"
    </button>
  </div>
}
