// Earlier releases saved in `:local`, where a killed browser can lose a minute of moves. This one
// saves in `:unsent`, which outlasts that. rules/older_saves.stet lists every form of older save.
import page { StorageArea }

// The season comes first, in case there's room for only one copy.
internal var for_season = carry_over("owl")
internal var for_book = carry_over("ringing-book")

// Copies what an earlier release saved under this key, and gives the area to keep it in from now
// on. The text goes as it is, so one that can't be read still gets its note.
fn carry_over(key: Str) -> StorageArea {
  older = Storage.get(:local, key) else return :unsent

  // A tab of that release may have played on since the last copy. Its text is taken again only if
  // that overwrites nothing that was saved here.
  last_copied = Storage.get(:unsent, "{key}.copied")
  if older == last_copied or Storage.get(:unsent, key) != last_copied { return :unsent }

  // With no room for a copy, it's used where it is until the page is next opened.
  if not Storage.set(:unsent, key, older) { return :local }
  _ = Storage.set(:unsent, "{key}.copied", older)
  :unsent
}
