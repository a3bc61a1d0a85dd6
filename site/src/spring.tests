import test_tabs { css, wait }

import ./art/paint { Point }
import ./rules/ending { Ending }
import ./rules/moves { nights }
import ./rules/notebook { Notebook }
import ./rules/plan { Approach }
import ./rules/season { Move }
import ./rules/volunteers { Volunteer, play_out, real_owl }
import ./testing/picture { is_pale, mice_drawn }
import ./testing/reading { account, title }
import ./testing/tabs { load_season, open_season }

with test_tabs

test "a careful season ends with her in the oak, and a mouse still on the shelf" {
  moves = play_out(:careful, 3)
  tab = open_season(3, moves[..moves.size - 1])
  tab.click("Leave her until spring")
  tab.click("Leave her be")
  expect not tab.is_visible("She has no use for you")
  wait(6s)
  expect tab.is_visible("She has no use for you") and tab.is_visible("The spring visit · 21 March")
  expect mice_drawn(tab) == 1 and is_pale(tab, Point { x: 812.0, y: 218.0 })

  // The panel counts her trips, and this counts the meals that her weight is made of.
  meals = real_owl(season.replay(3, moves)).body.eaten.filter(meal => meal.night >= 21)
  from_shelf = meals.filter(meal => meal.prey == :white_mouse)
  shown = tab.texts(css(".grounds dd")).map(text => text.to_int() else -1)
  expect shown[3] == from_shelf.size and shown.sum() == meals.size
  expect account(tab)
    == "Nothing has touched the shelf since {calendar.date_of(from_shelf.last()?.night else 0)}."

  tab.click("Look at her pellet")
  tab.click("Tease it apart")
  expect tab.has_text(css(".tray"), "None of this came from you.")
  tab.click("Put it away")
  tab.click("Take in another owlet")
  tab.click("Yes, start over")
  expect title(tab) == "Night 1 of 40"
}

test "each other way of playing has its own ending" {
  set_time_limit(120s)
  for (volunteer, ending, last_words) in [
    (Volunteer.doting, "She's so pleased to see you", "of the last 30 nights."),
    (Volunteer.generous, "She still comes for dinner", "on 30 of the last 30 nights."),
    (Volunteer.untaught, "There's always next summer", "the door is shut."),
    (Volunteer.jailer, "She's staying", "the door is shut."),
  ] {
    tab = open_season(3, play_out(volunteer, 3))
    expect title(tab) == ending and account(tab).ends_with(last_words)
    expect tab.count(css(".grounds")) == (if volunteer == :jailer { 0 } else { 1 })
    tab.close()
  }
}

test "an owl who was rescued in March isn't said to have wintered in the aviary" {
  // She lived free until night 164.
  tab = open_season(90, play_out(:hasty, 90))
  expect tab.is_visible("There's always next summer")
  expect not tab.has_text(css(".panel"), "through the winter in the aviary")
}

// An owl who is let out with no practice, and brought back once too little on the shelf has made
// her too light.
fn rescued(approach: Approach, release_night: Size) -> List<Move> {
  nights(4, 4, :openly)
    + nights(release_night - 5, 4, approach)
    + [:open_door]
    + nights(40, 0, approach)
    + [:step_away(1), :bring_back]
    + nights(40, 4, approach)
    + [:step_away(4)]
}

test "the visit to a caged owl says that she wintered indoors if she did, or else when she came in" {
  set_time_limit(120s)
  tab = open_season(1, [])
  var kinds = Set<(Ending, Bool)>()
  for approach in [Approach.openly, Approach.unseen] {
    for release_night in [12, 33, 36, 37, 40] {
      moves = rescued(approach, release_night)
      visit = Notebook(season.replay(1, moves)).spring_visit else panic("it isn't spring")
      last_free = visit.nights.last_where(night => night.home == :fields)?.number else 0
      has_wintered_indoors = last_free <= 40
      kinds.add((visit.ending, has_wintered_indoors))

      load_season(tab, 1, moves)
      story = tab.texts(css(".panel > p")).join("")
      expect story.contains("winter") == has_wintered_indoors
      expect story.contains("since {calendar.date_of(last_free + 1)}") == not has_wintered_indoors
    }
  }

  expect kinds.size == 4
}
