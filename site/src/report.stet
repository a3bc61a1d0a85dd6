// What the volunteer knows this morning.
import ./game
import ./rules/body
import ./rules/notebook
import ./words/diary

pub view Report() {
  <section class="report" aria-label="Morning report">
    <p class="account" role="status">
      if game.entries.last() is some(entry) {
        {diary.account_of(entry)}
      } else {
        "She came in a shoebox, and hasn't stopped staring since."
      }
    </p>
    <Readings/>
  </section>
}

view Readings() {
  live latest = notebook.last_sighting(game.entries)

  <dl class="readings">
    <div>
      <dt>
        if @latest is some((night, _)) and night < game.entries.size {
          "Weight on night {night}"
        } else {
          "Weight"
        }
      </dt>
      <dd>"{@latest?.1.weight else body.arrival_weight} g"</dd>
    </div>
    <div>
      <dt>"Toward you"</dt>
      <dd>{diary.manner_in_words(@latest?.1.manner else :wary)}</dd>
    </div>
    if game.now.is_free {
      <div>
        <dt>"Shelf untouched"</dt>
        <dd>"{game.now.untouched_streak().with_noun("night", "nights")} in a row"</dd>
      </div>
    }
  </dl>
}
