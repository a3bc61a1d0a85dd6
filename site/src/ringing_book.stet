// The ringing book as the player sees it: the four natures, and the seasons that are finished.
import fields
import icons { Icon }
import extra/data_table
import widgets/dialog

import ./rules/book { Record }
import ./rules/nature { Nature }
import ./state/bookkeeper
import ./words/endings
import ./words/natures

data Row { number: Int, nature: Text, first_free_night: Text, ending: Text }
Row is fields.Fields

fn row_of(number: Int, record: Record) -> Row {
  Row {
    number,
    nature: natures.label_of(record.nature),
    first_free_night: if record.first_free_night is some(night) {
      "Night {night}"
    } else {
      "Never"
    },
    ending: endings.title_of(record.ending),
  }
}

pub view RingingBook(on.close) {
  <dialog.Dialog class="book" aria-label="The ringing book" on.close={on.close()}>
    <header>
      <h2>"The ringing book"</h2>
      <button class="ghost" on.click={on.close()}>"Close"</button>
    </header>
    <Natures/>
    <h3>"The owls that you've raised"</h3>
    <Seasons/>
  </dialog.Dialog>
}

pub view LostBookNote() {
  if not bookkeeper.book.has_note { return }

  <div class="lost-book">
    <p role="status">
      <strong>"Your ringing book couldn't be read."</strong>
      " Its text has been kept in this browser, and a new book has been begun."
    </p>
    <button class="ghost" on.click={bookkeeper.put_away_note()}>"All right"</button>
  </div>
}

view Natures() {
  <dl class="natures">
    for nature in Nature.all {
      <div>
        <dt>
          {natures.label_of(nature)}
          if bookkeeper.book.has_wild(nature) {
            " " <span class="gone-wild"><Icon name={icons.feather}/> "Raised wild"</span>
          }
        </dt>
        <dd>{natures.signs_of(nature)}</dd>
      </div>
    }
  </dl>
  <p class="counts">{natures.counts_suppose}</p>
}

view Seasons() {
  var query = data_table.Query { page_size: 10 }
  live columns = [
    data_table.column("number", "No.", sortable: false, numeric: true),
    data_table.column("nature", "Nature", sortable: false),
    data_table.column("first_free_night", "First free", sortable: false),
    data_table.column("ending", "Ending", sortable: false),
  ]
  live rows = List
    .filled_by(bookkeeper.book.records.size, i => row_of(i + 1, bookkeeper.book.records[i]))
    .reversed()
  live table = data_table.table(
    @rows,
    row => "{row.number}",
    @columns,
    query: @query,
    on.query: @query = value,
  )

  <data_table.Table
    table={@table}
    label="Finished seasons"
    empty="No owl is entered until her spring visit."
    cards={false}
  />
  if @rows.size > 10 { <data_table.Footer table={@table}/> }
}
