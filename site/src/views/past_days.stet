// The days that have closed.
import fields
import locale
import time { Date }
import extra/data_table
import ../pantry
import ../rules/past { Opening, PastDay }

pub view PastScreen() {
  <div class="past">
    <header><h2>"Past days"</h2></header>
    if pantry.is_past_unreadable {
      <p class="alert danger" role="alert">
        "The past days that were saved in this browser couldn't be read."
      </p>
    }
    <Days/>
  </div>
}

data DayRow {
  opening: Opening,
  date: Date,
  site: Text,
  households: Int,
  people: Int,
  unserved: Int,
  given: Int,
  left: Int,
}

DayRow is fields.Fields

fn day_row(day: PastDay) -> DayRow {
  DayRow {
    opening: day.opening,
    date: day.date,
    site: day.site else "",
    households: day.totals.households,
    people: day.totals.people,
    unserved: day.totals.unserved,
    given: day.totals.given,
    left: day.totals.left,
  }
}

view Days() {
  live columns = [
    data_table.column("date", "Date"),
    data_table.column("site", "Site", cell_class: "wrap"),
    data_table.column("households", "Households served"),
    data_table.column("people", "People served"),
    data_table.column("unserved", "Households not served"),
    data_table.column("given", "Items given out"),
    data_table.column("left", "Items left"),
  ]
  live table = data_table.table(
    pantry.listed.days.map(day_row),
    row => "{row.opening.at} {row.opening.number}",
    @columns,
  )

  <section class="panel days">
    <data_table.Table
      table={@table}
      label="Past days"
      empty="A day is listed here once it has closed."
    >
      view cell(row, field) {
        match field {
          "date" => "{locale.date(row.date)}"
          else => "{@table.cell_text(row, field)}"
        }
      }
    </data_table.Table>
    if @table.page_count > 1 { <data_table.Footer table={@table}/> }
  </section>
}
