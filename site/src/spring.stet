// The spring visit, when the player at last learns how she has been living.
import ./rules/calendar
import ./rules/ending { Visit }
import ./rules/night { Night }
import ./state/game
import ./words/endings
import ./words/natures

pub view SpringVisit(visit: Visit, on.start_over) {
  <hgroup class="tonight">
    <p>"The spring visit · {calendar.date_of(game.now.tonight())}"</p>
    <h2>{endings.title_of(visit.ending)}</h2>
  </hgroup>
  <p>
    if not game.now.is_free { "{endings.story_of_stay(visit.nights)} " }
    {endings.story_of(visit.ending)}
  </p>
  <div class="nature">
    <strong>"She was a {visit.nature.name} owlet."</strong>
    " {natures.needs_of(visit.nature)}"
  </div>
  if visit.nights.any(night => night.home == :fields) { <FeedingGrounds nights={visit.nights}/> }
  <div class="moves">
    <button on.click={on.start_over()}>"Take in another owlet"</button>
  </div>
}

view FeedingGrounds(nights: List<Night>) {
  live most =
    endings.places_named.map(((place, _)) => ending.free_meals_at(nights, place)).max() else 0

  <h3>"Where she found her meals, while she was free"</h3>
  <dl class="grounds">
    for (place, name) in endings.places_named key name {
      meals = ending.free_meals_at(nights, place)
      <dt>{name}</dt>
      <dd class.shelf={place == :shelf}>
        <span style.width="{80 * meals / max(@most, 1)}%"></span> "{meals}"
      </dd>
    }
  </dl>
}
