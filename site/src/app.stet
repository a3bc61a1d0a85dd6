import widgets/dialog

import ./journal { Journal }
import ./pellet_tray { PelletTray }
import ./planner { Planner }
import ./report { Report }
import ./ringing_book { LostBookNote, RingingBook }
import ./spring { SpringVisit }
import ./stage { Stage }
import ./state/asking
import ./state/game

// A question that went around `asking.ask` could be answered for another owl or another evening.
claim never uses dialog.confirm except [asking.ask]

view Page() {
  var is_book_open = false

  <main class="dark">
    <header>
      <h1>"The Owl Who Should Leave"</h1>
      <div class="row">
        <button class="ghost" on.click={@is_book_open = true}>"Ringing book"</button>
        if game.has_begun {
          <button class="ghost" on.click={asking.ask(:start_over)}>"Start over"</button>
        }
      </div>
    </header>
    <LostBookNote/>
    <div class="play">
      <div class="view">
        <Stage/>
        <Report/>
      </div>
      <section class="panel" id="panel" aria-label="What to do" tabindex="-1">
        if not game.has_begun {
          <Welcome/>
        } else if game.now.spring_visit is some(visit) {
          <SpringVisit visit={visit} on.start_over={asking.ask(:start_over)}/>
        } else {
          <Planner/>
        }
      </section>
    </div>
    if game.has_begun { <Journal/> }
    <PelletTray/>
    if @is_book_open { <RingingBook on.close={@is_book_open = false}/> }
    <dialog.ConfirmDialog/>
  </main>
}

view Welcome() {
  if game.has_lost_season {
    <p class="lost-season" role="status">
      <strong>"Your last season couldn't be carried on."</strong>
      " Its save was damaged, or the game's rules have changed since you played."
    </p>
  }
  <h2>"Someone found her under the barn"</h2>
  <p>
    "She's an orphaned barn owl. She stares at everything, and she remembers who brings dinner."
  </p>
  <p>
    "You have forty nights until the frost. Feed her up, teach her to hunt, and open the door. "
    "Then give her a little less, and be there a little less, until she has no use for you."
  </p>
  <p>"The best thing that you can hope to find is a feeding shelf that nobody has touched."</p>
  <div class="moves">
    <button class="primary" on.click={asking.take_in_first_owlet()}>"Take her in"</button>
  </div>
}
