import ./rules/season { Season }
import ./rules/volunteers { Volunteer, play_out }

test "every film starts with the mice put out, ends with those left, and shows her only if she came" {
  for volunteer in Volunteer.all {
    var season = Season(5)
    for move in play_out(volunteer, 5) {
      before = Notebook(season)
      season.play(move)
      if move is not :spend_night(_) { continue }

      entry = Notebook(season).entries[before.entries.size]
      film = of_night(before, entry)
      expect film.scene_at(0.0).mice == entry.plan.ration
      expect film.scene_at(film.seconds()).mice == entry.plan.ration - entry.mice_taken()

      frames = List.filled_by(20, i => film.scene_at(film.seconds() * F64(i) / 20.0))
      is_drawn = frames.any(scene => scene.owls.any(owl => owl.scale > 0.0))
      expect is_drawn == (entry.sighting is not none or staging.resting_place(before) is not none)
    }
  }
}
