// What the volunteer knows this morning.
import ./rules/body
import ./rules/notebook
import ./state/game
import ./state/projector
import ./words/advice { Advice }
import ./words/diary
import ./words/endings

pub view Report() {
  <section class="report" aria-label="Morning report">
    <p class="account" role="status">
      if projector.showing is not none {
        "The light goes…"
      } else if game.now.spring_visit is some(visit) {
        {endings.closing_account(visit, game.now.is_free)}
      } else if game.now.entries.last() is some(entry) {
        if game.last_press is some(press) and press.first_night < press.last_night {
          "Nights {press.first_night} to {press.last_night} passed. {diary.dated_account_of(entry)}"
        } else {
          {diary.account_of(entry)}
        }
      } else {
        "She came in a shoebox, and hasn't stopped staring since."
      }
    </p>
    <div class="findings">
      if game.has_begun and not game.now.is_spring() { <Readings/> }
      if game.now.pellets.last() is some(pellet) and pellet.night == game.now.entries.size {
        <button
          class="pellet"
          class.unopened={not game.has_opened(pellet)}
          on.click={game.examine(pellet)}
        >
          "Look at her pellet"
        </button>
      }
    </div>
    if game.has_begun and advice.advice_for(game.now) is some(tip) {
      <Warden tip={tip} key={game.now.tonight()}/>
    }
  </section>
}

view Readings() {
  live latest = notebook.last_sighting(game.now.entries)

  <dl class="readings">
    <div>
      <dt>
        if @latest is some((night, _)) and night < game.now.entries.size {
          "Weight on night {night}"
        } else {
          "Weight"
        }
      </dt>
      <dd>"{@latest?.1.weight else body.arrival_weight} g"</dd>
    </div>
    <div>
      <dt>"Toward you"</dt>
      <dd>{diary.manner_in_words(game.now.manner())}</dd>
    </div>
    if game.now.is_free {
      <div>
        <dt>"Shelf untouched"</dt>
        <dd>"{game.now.untouched_streak.with_noun("night", "nights")} in a row"</dd>
      </div>
    } else {
      <div>
        <dt>"Hunting"</dt>
        <dd>{diary.progress_in_words(game.now.best_drill)}</dd>
      </div>
    }
  </dl>
}

view Warden(tip: Advice) {
  // This is settled as the morning comes, since the next move is made while she's still showing.
  var is_speaking = game.last_press?.has_new_advice else false

  <p class="advice" aria-live="polite" tabindex="-1">
    <strong>"Morag, the warden"</strong>
    if @is_speaking or tip.is_unasked() {
      <span>{tip.words}</span>
    } else {
      <button class="link" on.click={@is_speaking = true}>"Ask her advice"</button>
    }
  </p>
}
