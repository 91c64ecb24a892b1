// Writes the cellar as a sheet.
import csv
import /src/state { State }
import ./column { Row }
import ./stamp

pub fn write(state: State) -> Text {
  columns = column.all(state.schema())
  var sheet = csv.Writer.for_programs(';')
  sheet.write_row(columns.map(each => each.heading()))

  // Ids are in the order that they were entered.
  for stored_wine in state.wines.all() {
    wine = stored_wine.value()
    for stored in state.bottles.all_with_key(it => it.wine, stored_wine.key()) {
      (id, bottle) = (stored.key(), stored.value())
      row = Row(id, stamp.of(id, wine, bottle, state.tally(id, bottle)), wine, bottle)
      sheet.write_row(columns.map(each => row.cell(each)))
    }
  }

  "\u{feff}{sheet.take_text()}"
}
