// The spring visit, when the player at last learns how she has been living.
import ./game
import ./rules/calendar
import ./rules/ending { Ending, Visit, nights_judged }
import ./rules/mind { Place }
import ./rules/night { Night }
import ./words/natures

pub table title_of(ending: Ending) -> Str {
  :wild          => "She has no use for you"
  :lodger        => "She still comes for dinner"
  :tame          => "She's so pleased to see you"
  :second_chance => "There's always next summer"
  :resident      => "She's staying"
}

table story_of(ending: Ending) -> Str {
  :wild          => "She's in the old oak, and she isn't alone. You stand there for an hour, and she never once looks your way. You did it."
  :lodger        => "She lives free, and she's wary of people. But she hasn't learned to do without the shelf, so somebody has to keep filling it."
  :tame          => "She's on your hat before you've shut the gate. It's lovely, and she would do the same to any stranger. She saw too much of you."
  :second_chance => "She still doesn't care for people. When the grass is long, you can try the door."
  :resident      => "She's too fond of people to leave now. She'll be very good with the school parties."
}

// How she comes to be in the aviary.
fn story_of_stay(nights: [Night]) -> Text {
  if nights.last_where(night => night.home == :fields) is some(last)
      and calendar.is_winter(last.number) {
    return "She has been back in the aviary since {calendar.date_of(last.number + 1)}."
  }

  "She came through the winter in the aviary."
}

const places_named: [(Place, Str); 4] = [
  (:meadow, "Meadow"),
  (:hedgerow, "Hedgerow"),
  (:riverbank, "Riverbank"),
  (:shelf, "Your shelf"),
]

pub view SpringVisit(visit: Visit, on.start_over) {
  <hgroup class="tonight">
    <p>"The spring visit · {calendar.date_of(game.now.tonight())}"</p>
    <h2>{title_of(visit.ending)}</h2>
  </hgroup>
  <p>
    if not game.now.is_free { "{story_of_stay(visit.nights)} " }
    {story_of(visit.ending)}
  </p>
  <div class="nature">
    <strong>"She was a {visit.nature.name} owlet."</strong>
    " {natures.needs_of(visit.nature)}"
  </div>
  if visit.nights.any(night => night.home == :fields) { <FeedingGrounds nights={visit.nights}/> }
  <div class="moves">
    <button on.click={on.start_over()}>"Take in another owlet"</button>
  </div>
}

view FeedingGrounds(nights: List<Night>) {
  live most = places_named.map(((place, _)) => ending.free_meals_at(nights, place)).max() else 0

  <h3>"Where she found her meals, while she was free"</h3>
  <dl class="grounds">
    for (place, name) in places_named key name {
      meals = ending.free_meals_at(nights, place)
      <dt>{name}</dt>
      <dd class.shelf={place == :shelf}>
        <span style.width="{80 * meals / max(@most, 1)}%"></span> "{meals}"
      </dd>
    }
  </dl>
}

// The last line of the notebook.
pub fn closing_account(visit: Visit, is_free: Bool) -> Text {
  if not is_free { return "She's on her perch, and the door is shut." }
  visits = ending.recent_visits(visit.nights)
  if visits > 0 {
    return "She came to the shelf on {visits} of the last {nights_judged} nights."
  }

  last_visit = visit.nights.find_last_where(night => night.trip_to_shelf() is not none)
    else panic("she always comes to the shelf on her first night")
  "Nothing has touched the shelf since {calendar.date_of(last_visit + 1)}."
}
