import ../rules/night { Home }
import ../rules/plan { Plan, Ration }

fn told(home: Home, ration: Ration, drill: Drill?, trips: List<Trip>) -> Text {
  plan = Plan { ration, approach: :screened, drill }
  account_of(Entry { night: 9, weather: :clear, home, plan, trips, sighting: none })
}

fn took(catches: Size, tries: Size) -> Trip { Trip { place: :shelf, tries, catches } }

expect told(:fields, 1, none, []) == "The shelf was untouched."
expect told(:fields, 0, none, []) == "She didn't come to the bare shelf."
expect told(:fields, 0, none, [took(0, 0)]) == "She came to the shelf, and found it bare."
expect told(:fields, 1, :lure, [took(1, 1)]) == "She took the mouse."
expect told(:aviary, 3, none, [took(2, 3)]) == "She took 2 of the 3 mice."

expect told(:aviary, 3, none, [took(0, 3)])
  == "She stared at the shelf, but didn't dare take anything."

expect told(:aviary, 2, :crickets, [took(2, 2)])
  == "She took both mice. She wasn't hungry enough to bother with the crickets."

expect told(:aviary, 3, :lure, [took(3, 3), Trip { place: :practice, tries: 3, catches: 1 }])
  == "She took all 3 mice. She pounced 3 times at the lure, and scored once."

expect practice_sentence(:lure, Trip { place: :practice, tries: 1, catches: 0 })
  == "She pounced once at the lure, and missed."

expect practice_sentence(:live_mouse, Trip { place: :practice, tries: 2, catches: 2 })
  == "She pounced twice at the live mice, without a miss."

expect contents_of([:shrew, :white_mouse, :white_mouse]) == "2 white mice, 1 shrew."
expect meaning_of([:shrew, :young_rat]) == "None of this came from you."
expect meaning_of([:shrew, :white_mouse]) == "Some of this came from the fields."
expect meaning_of([:white_mouse, :white_mouse]) == "She didn't catch any of this."
expect meaning_of([:white_mouse, :cricket]) == "She's catching things in practice."
