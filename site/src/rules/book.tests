import ./notebook { Notebook }
import ./season
import ./volunteers { Volunteer, play_out }

fn visit_after(volunteer: Volunteer) -> Visit {
  Notebook(season.replay(3, play_out(volunteer, 3))).spring_visit else panic("it isn't spring")
}

test "a season is entered once, with the first night on which she was free" {
  var book = Book()
  book.enter("a", visit_after(:careful))
  book.enter("b", visit_after(:jailer))
  book.enter("a", visit_after(:careful))
  book.enter("c", visit_after(:hasty))
  expect book.records == [
    Record { owlet_id: "a", nature: :steady, first_free_night: 21, ending: :wild },
    Record { owlet_id: "b", nature: :steady, first_free_night: none, ending: :resident },
    Record { owlet_id: "c", nature: :steady, first_free_night: 12, ending: :second_chance },
  ]
}

test "owlets are steady until one goes wild, then of the natures still wanted, then of any" {
  var book = Book()
  expect book.natures_to_draw() == [:steady]
  steps: List<(Nature, Ending, List<Nature>)> = [
    (:steady, :lodger, [:steady]),
    (:quick, :wild, [:steady]),
    (:steady, :wild, [:clingy, :slow]),
    (:clingy, :tame, [:clingy, :slow]),
    (:slow, :wild, [:clingy]),
    (:clingy, :wild, [:steady, :clingy, :slow, :quick]),
  ]

  for i, (nature, ending, next) in steps {
    book.enter("{i}", Visit { ending, nights: [], nature })
    expect book.natures_to_draw() == next
  }
}
