import ./rules/season { Season }
import ./rules/volunteers { Volunteer, play_out }

test "every film starts with the mice put out, ends with those left, and shows her only if she came" {
  for volunteer in Volunteer.all {
    var season = Season(5)
    for move in play_out(volunteer, 5) {
      before = Notebook(season)
      season.play(move)
      if move is not :spend_night(_) { continue }

      entry = Notebook(season).entries[before.entries.size]
      film = of_nights(before, [entry])
      expect film.scene_at(0.0).mice == entry.plan.ration
      expect film.scene_at(film.seconds()).mice == entry.plan.ration - entry.mice_taken()

      frames = List.filled_by(20, i => film.scene_at(film.seconds() * F64(i) / 20.0))
      is_drawn = frames.any(scene => scene.owls.any(owl => owl.scale > 0.0))
      expect is_drawn == (entry.sighting is not none or staging.resting_place(before) is not none)
    }
  }
}

test "one film shows each of several nights in turn, and takes about as long as one of them" {
  moves = play_out(:careful, 5)

  // The first five are in the aviary, and the others are her first in the fields.
  for first in [0, 21] {
    var dusks = List<Notebook>()
    for count in first..first + 5 { dusks.push(Notebook(season.replay(5, moves[..count]))) }
    entries = Notebook(season.replay(5, moves[..first + 5])).entries[dusks[0].entries.size..]
    alone = List.filled_by(5, i => of_nights(dusks[i], [entries[i]]))
    film = of_nights(dusks[0], entries)
    expect alone.any(one => one.seconds() <= film.seconds())
      and alone.any(one => one.seconds() >= film.seconds())

    var began = 0.0
    for i, one in alone {
      for moment in [0.01, one.seconds() / 3.0 + 0.01, one.seconds() - 0.01] {
        (shown, due) = (film.scene_at((began + moment) / 5.0), one.scene_at(moment))
        expect shown.caption == "Night {entries[i].night}" and due.caption == ""
        expect (shown.mice, shown.approach, shown.drill, shown.sky.weather)
          == (due.mice, due.approach, due.drill, due.sky.weather)
        expect (shown.owls[0].at.x - due.owls[0].at.x).abs() < 0.001
      }

      if i > 0 { expect film.scene_at(began / 5.0).sky.darkness == 1.0 }
      began += one.seconds()
    }
  }
}
