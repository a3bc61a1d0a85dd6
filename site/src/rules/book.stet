// The ringing book, which has a record of each season that has reached its spring visit.
import json { Json }

import ./ending { Ending, Visit }
import ./nature { Nature }

// These are plain facts, and are never played again, so they outlast a change of the rules.
pub data Record { owlet_id: Text, nature: Nature, first_free_night: Int?, ending: Ending }

// The records are in order of entry, so an owl's number is her place among them, from 1.
pub type Book {
  pub readonly records: List<Record>,
  // This book was begun because the last couldn't be read, and the player hasn't yet put that note
  // away.
  pub has_note: Bool = false,
}
  // No season is in the book twice.
  // allow(slow-guard): each record takes a whole season of play, so a book stays small.
  claim every j in 0..@records.size {
    every i in 0..j { @records[i].owlet_id != @records[j].owlet_id }
  }

pub Book is Json

pub fn Book.new(has_note: Bool = false) -> Book { Book { records: [], has_note } }

pub fn Book.has(self, owlet_id: Str) -> Bool { @records.any(record => record.owlet_id == owlet_id) }

// It takes a Visit, which only the spring gives. Entering a season again changes nothing.
pub fn Book.enter(edit self, owlet_id: Str, visit: Visit) {
  spec was_in = any record in old @records { record.owlet_id == owlet_id }
  claim if was_in { @records == old @records }
  claim if not was_in {
    @records.size == old @records.size + 1
      and @records[..old @records.size] == old @records
      and @records[old @records.size].tells_of(owlet_id, visit)
  }

  if @has(owlet_id) { return }
  @records.push(Record {
    owlet_id,
    nature: visit.nature,
    first_free_night: visit.nights.first_where(night => night.home == :fields)?.number,
    ending: visit.ending,
  })
}

spec fn Record.tells_of(self, owlet_id: Str, visit: Visit) -> Bool {
  is_dated_truly = match @first_free_night {
    none => every night in visit.nights { night.home != :fields }
    some(number) => any i, night in visit.nights {
      night.number == number
        and night.home == :fields
        and every earlier in visit.nights[..i] { earlier.home != :fields }
    }
  }

  @owlet_id == owlet_id and @nature == visit.nature and @ending == visit.ending and is_dated_truly
}

pub fn Book.has_wild(self, nature: Nature) -> Bool {
  claim result == any record in @records { record.nature == nature and record.ending == :wild }

  @records.any(record => record.nature == nature and record.ending == :wild)
}

// The natures that the next owlet is drawn from, each listed once.
pub fn Book.natures_to_draw(self) -> List<Nature> {
  claim every j in 0..result.size {
    every i in 0..j { result[i] != result[j] }
  }

  claim every nature: Nature {
    result.has(nature)
      == if not @has_wild(:steady) {
        nature == :steady
      } else {
        not @has_wild(nature) or every other: Nature { @has_wild(other) }
      }
  }

  claim not result.is_empty()

  if not @has_wild(:steady) { return [:steady] }
  wanted = Nature.all.filter(nature => not @has_wild(nature))
  if wanted.is_empty() { Nature.all } else { wanted }
}
