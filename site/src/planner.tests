import test_tabs { BrowserTab, css, role, wait }

import ./rules/moves { nights, owlet_of, raised }
import ./rules/notebook { Notebook }
import ./rules/plan { Approach, Ration }
import ./rules/save
import ./rules/season
import ./rules/volunteers { play_out }
import ./testing/picture { mice_drawn }
import ./testing/reading { account, advice_given, column, readings, title }
import ./testing/tabs { load_season, open_season, pass_night, press_and_skip }

with test_tabs

test "the door is offered once she can fly, and opens only on a yes" {
  tab = open_season(1, nights(10, 4, :openly))
  expect not tab.is_visible("Open the door")
  tab.click("Lure")
  pass_night(tab)

  tab.click("Open the door")
  tab.click("Not yet")
  expect tab.is_visible("Practice hunt")
  tab.click("Open the door")
  tab.click("Open it")
  expect not tab.is_visible("Practice hunt") and not tab.is_visible("Open the door")
  expect readings(tab)[2] == "0 nights in a row"
}

test "five nights with an untouched shelf let the player leave early" {
  moves = play_out(:careful, 3)
  earlier = open_season(3, moves[..moves.size - 2])
  expect readings(earlier)[2] == "4 nights in a row"
    and not earlier.is_visible("Leave her until spring")

  pass_night(earlier)
  expect account(earlier) == "The shelf was untouched."
    and readings(earlier)[2] == "5 nights in a row"
  expect earlier.is_visible("Weight on night 31") and readings(earlier)[0] == "348 g"
  earlier.click("Leave her until spring")
  expect earlier.has_text(css("dialog"), "put 1 mouse on the shelf")
}

test "every choice stays inside the panel on a narrow phone" {
  tab = open_season(1, [])
  tab.resize(320, 600)
  picker = tab.bounding_box(css(".picker:first-of-type"))
  for box in tab.bounding_boxes(css(".picker button")) {
    expect box.x + box.width <= picker.x + picker.width
  }
}

test "the forecast is for the coming night, and says what it means for her hunting" {
  tab = open_season(3, play_out(:careful, 3)[..21])
  expect tab.has_text(css(".tonight"), "Rain") and tab.has_text(css(".weather-note"), "waterproof")
  pass_night(tab)
  expect column(tab, :weather)[0] == "Rain"
  expect tab.has_text(css(".tonight"), "Cloudy") and tab.has_text(css(".weather-note"), "quiet")
}

fn rations_offered(tab: BrowserTab) -> List<Text> { tab.texts(css(".picker:first-of-type button")) }

fn ration_picked(tab: BrowserTab) -> Text {
  tab.texts(css(".picker:first-of-type [aria-pressed=true]")).join("")
}

test "the winter offers no bare shelf, so a lodger's shelf has really been filled" {
  tab = open_season(24, raised() + nights(20, 3, :unseen))
  expect rations_offered(tab) == ["1", "2", "3", "4"] and ration_picked(tab) == "3"
  tab.click("1 mouse")
  press_and_skip(tab, "Wait for spring")
  expect title(tab) == "She still comes for dinner"
  expect account(tab) == "She came to the shelf on 18 of the last 30 nights."
}

// The mice that were put out on each night from this one to the spring, as the saved season has it.
fn rations_since(tab: BrowserTab, night: Int) -> List<Ration> {
  saved = save.read(tab.stored(:unsent, "owl") else "") else panic("the save doesn't open")
  Notebook(saved.season()).entries[night - 1..].map(entry => entry.plan.ration)
}

test "after a bare shelf on the last night of autumn, the winter starts at one mouse" {
  tab = open_season(4, raised() + nights(19, 1, :unseen))
  expect rations_offered(tab) == ["0", "1", "2", "3", "4"]
  tab.click("0 mice")
  pass_night(tab)
  wait(600ms)
  expect ration_picked(tab) == "1" and mice_drawn(tab) == 1
  tab.reload()
  expect ration_picked(tab) == "1"

  press_and_skip(tab, "Wait for spring")
  expect rations_since(tab, 40) == [0] + List.filled(142, 1)
  expect title(tab) == "She has no use for you"
  expect account(tab) == "Nothing has touched the shelf since 18 November."
}

test "leaving early with no mice picked asks for one, and Not yet leaves none picked" {
  tab = open_season(8, raised() + nights(17, 1, :unseen))
  tab.click("0 mice")
  tab.click("Leave her until spring")
  expect tab.has_text(css("dialog"), "put 1 mouse on the shelf")
  tab.click("Not yet")
  expect ration_picked(tab) == "0"

  tab.click("Leave her until spring")
  press_and_skip(tab, "Leave her be")
  expect rations_since(tab, 38) == List.filled(145, 1)
  expect account(tab) == "Nothing has touched the shelf since 21 October."
}

test "after a warning in winter, she can be brought back or left with one to four mice" {
  tab = open_season(16, raised() + nights(20, 3, :unseen))
  tab.click("1 mouse")
  press_and_skip(tab, "Wait for spring")
  expect rations_since(tab, 41) == List.filled(9, 1)
  expect tab.has_text(css(".low-weight"), "She's down to 256 g")
    and tab.is_enabled("Bring her back")
  expect rations_offered(tab) == ["1", "2", "3", "4"]

  tab.click("2 mice")
  press_and_skip(tab, "Wait for spring")
  expect rations_since(tab, 50) == List.filled(133, 2)
  expect account(tab) == "She came to the shelf on 29 of the last 30 nights."
}

test "an owl who winters in the aviary is fed in full, even if none was the last number picked" {
  tab = open_season(1, nights(39, 4, :openly) + nights(1, 0, :openly))
  press_and_skip(tab, "Wait for spring")
  expect rations_since(tab, 41) == List.filled(142, 4)
}

fn mice_hint(tab: BrowserTab) -> Text { tab.texts(css(".picker:first-of-type small")).join("") }

test "a player who stays away from a new owlet is told that she won't eat, and what to do" {
  tab = open_season(4, [])
  tab.click("Stay away")
  expect mice_hint(tab) == "She won't dare take them all. She'll eat more if she sees you."
  pass_night(tab)
  expect tab.has_text(css(".low-weight"), "She's down to 253 g")
  expect tab.has_text(css(".low-weight"), "Feed her in plain sight")

  tab.click("In plain sight")
  expect mice_hint(tab) == "She'll put on weight, but a full owl won't hunt."
  pass_night(tab)
  expect readings(tab)[0] == "268 g" and tab.count(css(".low-weight")) == 0
}

test "a player who leaves a free owl nothing is told what that costs, before the night and after" {
  tab = open_season(4, raised(), owlet: owlet_of(:steady))
  for label in ["0 mice", "Stay away"] { tab.click(label) }
  expect tab.texts(css(".picker small")) == [
    "A bare shelf can't show that she doesn't need it.",
    "You'll miss half of her pellets, but she'll forget you.",
  ]

  pass_night(tab)
  tab.click("Ask her advice")
  expect advice_given(tab).starts_with("Leave one mouse out.")
  expect tab.is_visible(role(:img, "The aviary, with its door open. She's nowhere to be seen."))
}

const places: [(Approach, Str); 3] = [
  (:openly, "In plain sight"), (:screened, "Behind a screen"), (:unseen, "Stay away"),
]

// Three mice a night keep her hungry enough for four, so any that she leaves are left from fear.
test "the mice's hint says that she won't dare just when the night would leave some on the shelf" {
  set_time_limit(120s)
  tab = open_season(4, [])
  var last_shown = Map<(Approach, Int), Int>()
  starts = List.filled_by(14, count => nights(count, 3, :openly))
    + [nights(1, 0, :unseen) + [:bring_back], nights(11, 3, :openly) + [:open_door]]
  for start in starts {
    load_season(tab, 4, start)
    for (approach, label) in places {
      tab.click(label)
      for ration in 0..=4 {
        tab.click(ration.with_noun("mouse", "mice"))
        entry = Notebook(season.replay(4, start + nights(1, ration, approach))).entries.last()
          else panic("a night was spent")
        is_shown = mice_hint(tab).contains("won't dare")
        expect is_shown == (entry.mice_left() > 0)
        expect is_shown == mice_hint(tab).ends_with("if she sees you.")
        if is_shown {
          edit last = last_shown.get_or_insert((approach, ration), 0)
          last = max(last, entry.night)
        }
      }
    }
  }

  expect last_shown[(:screened, 4)] == 6 and last_shown[(:unseen, 4)] == 12
  expect last_shown[(:unseen, 1)] == 3
}
