// The saves of earlier releases, which all still open. There are three forms, oldest first, and one
// save can be of several.
//
// 1. From before there were fingerprints. It has none, so it opens unchecked, if `opens_unchecked`
//    lets it. It gets one at its next move.
// 2. From before there were natures. It has no owlet and never gets one, so `stand_in` takes her
//    place, and it keeps `fingerprint_without_owlet`.
// 3. From before saves outlasted a killed browser. Its text is no different, but it's in another
//    area of the browser's storage. state/storage_areas.stet copies it over, and the book too.
import ./notebook { Notebook }
import ./save { Owlet }
import ./season { Move, Season }

// The neighbor could once be asked for no mice. Such a move would now be passed over, which would
// make another season of it.
internal fn opens_unchecked(take start: Season, moves: [Move]) -> Bool {
  var so_far = start
  for move in moves {
    if so_far.would_leave_shelf_bare(move) { return false }
    so_far.play(move)
  }

  true
}

// Only one season can be left from before there were ids, so its seed will do for one.
internal fn stand_in(seed: Int) -> Owlet { Owlet { id: "seed {seed}", nature: :steady } }

// The notebook had no `Entry.is_neighbors`, `Night.is_neighbors` or `Visit.nature` then. Their JSON
// skips those three fields so that this stays as it was.
internal fn fingerprint_without_owlet(known: Notebook) -> Text { known.fingerprint() }
