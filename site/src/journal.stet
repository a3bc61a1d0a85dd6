// The notebook as the player sees it: a chart, and a row for each night.
import fields
import extra/data_table

import ./chart { Chart }
import ./rules/notebook { Entry }
import ./state/game
import ./words/diary

data Row { night: Int, weather: Text, plan: Text, account: Text, weight: Int?, is_warning: Bool }
Row is fields.Fields

fn row_of(entry: Entry) -> Row {
  Row {
    night: entry.night,
    weather: entry.weather.label,
    plan: diary.plan_of(entry),
    account: diary.account_of(entry),
    weight: entry.sighting?.weight,
    is_warning: entry.is_warning(),
  }
}

pub view Journal() {
  var query = data_table.Query { page_size: 10 }
  live columns = [
    data_table.column("night", "Night", numeric: true),
    data_table.column("weather", "Weather", sortable: false),
    data_table.column("plan", "You", sortable: false),
    data_table.column("account", "She", sortable: false),
    data_table.column("weight", "Grams", numeric: true),
    data_table.column("pellet", "Pellet", sortable: false, has_data: false),
  ]
  live rows = game.now.entries.map(row_of)
  live table = data_table.table(
    @rows,
    row => "{row.night}",
    @columns,
    query: @query,
    default_sort: "-night",
    on.query: @query = value,
  )

  <section class="journal light">
    <h2>"Your notebook"</h2>
    <Chart/>
    <data_table.Table
      table={@table}
      label="Every night so far"
      empty="The first page is still blank."
    >
      view cell(row, field) {
        if field == "pellet" {
          <PelletCell night={row.night}/>
        } else {
          "{@table.cell_text(row, field)}"
          if field == "weight" and row.is_warning {
            " " <strong class="too-light">"Too light"</strong>
          }
        }
      }
    </data_table.Table>
    if not @rows.is_empty() { <data_table.Footer table={@table}/> }
  </section>
}

view PelletCell(night: Int) {
  pellet = game.now.pellets.first_where(found => found.night == night) else return

  <button class="link" on.click={game.examine(pellet)}>
    if game.has_opened(pellet) { {diary.contents_of(pellet.prey)} } else { "Not opened yet" }
  </button>
}
