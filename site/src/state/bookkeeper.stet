// Keeps the ringing book in the browser, enters each finished season, and begins a new book if the
// last can't be read.
import storage

import ../rules/book { Book }
import ./game
import ./storage_areas

live saved = storage.slot("ringing-book", Book(), area: storage_areas.for_book)

pub live book = @saved.value

// However the spring visit comes to be shown, by a move, a reload or another tab, it's entered.
task keep_book {
  restart on game.now.is_spring(), game.owlet_id, @book, @saved.is_unreadable

  read_book()
  visit = game.now.spring_visit else return
  owlet_id = game.owlet_id
  if not @book.has(owlet_id) { @saved.change(it => it.enter(owlet_id, visit)) }
}

// Left to itself, the slot would carry on from the last book that it could read, and say nothing.
// It keeps the unread text as it saves the new book.
fn read_book() {
  @saved.read_again()

  // If there was no room for the new book, it has been begun, though the bad text is still there.
  has_begun_anew = @saved.has_failed and @book.has_note
  if @saved.is_unreadable and not has_begun_anew { @saved.set(Book(has_note: true)) }
}

pub fn put_away_note() { @saved.change(it => it.has_note = false) }

// The book says which natures the next owlet can have.
internal fn take_in_owlet() {
  read_book()
  game.begin(@book.natures_to_draw())

  // The last season's record may not have fitted in the browser until its moves were dropped.
  if @saved.has_failed {
    @saved.change(_ => {})
  }
}
