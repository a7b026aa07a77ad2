// The days that have closed, and their totals for each month.
import browser
import fields
import icons { Icon }
import locale
import time { Date }
import extra/data_table
import widgets/dialog
import ../pantry
import ../rules/months { month_totals, past_spreadsheet }
import ../rules/past { Opening, PastDay }

fn download() {
  Files.download(File([past_spreadsheet(pantry.listed.days)], "pantry-past-days.csv"))
}

pub view PastScreen() {
  live has_days = not pantry.listed.days.is_empty()

  <div class="past">
    <header>
      <h2>"Past days"</h2>
      <button class="screen-only" disabled={not @has_days} on.click={download()}>
        <Icon name={icons.download}/>"Download"
      </button>
    </header>
    if pantry.is_past_unreadable {
      <p class="alert danger" role="alert">
        "The past days that were saved in this browser couldn't be read."
      </p>
    }
    <Days/>
    if @has_days { <Months/> }
  </div>
}

data DayRow {
  opening: Opening,
  date: Date,
  site: Text,
  households: Int,
  people: Int,
  unserved: Int,
  given: Int,
  left: Int,
}

DayRow is fields.Fields

fn day_row(day: PastDay) -> DayRow {
  DayRow {
    opening: day.opening,
    date: day.date,
    site: day.site else "",
    households: day.totals.households,
    people: day.totals.people,
    unserved: day.totals.unserved,
    given: day.totals.given,
    left: day.totals.left,
  }
}

// The counts that both a day and a month have.
fn count_columns() -> List<data_table.Column> {
  [
    data_table.column("households", "Households served"),
    data_table.column("people", "People served"),
    data_table.column("unserved", "Households not served"),
    data_table.column("given", "Items given out"),
  ]
}

view Days() {
  live columns = [
    data_table.column("date", "Date"),
    data_table.column("site", "Site", cell_class: "wrap"),
  ]
    + count_columns()
    + [data_table.column("left", "Items left"), data_table.actions_column("Delete")]
  live table = data_table.table(
    pantry.listed.days.map(day_row),
    row => "{row.opening.at} {row.opening.number}",
    @columns,
  )

  <section class="panel days">
    <data_table.Table
      table={@table}
      label="Past days"
      empty="A day is listed here once it has closed."
    >
      view cell(row, field) {
        match field {
          "date" => "{locale.date(row.date)}"
          "actions" => if row.opening != pantry.real_opening and not pantry.is_practice {
            <DeleteButton row={row}/>
          }
          else => "{@table.cell_text(row, field)}"
        }
      }
    </data_table.Table>
    if not @table.records.is_empty() { <data_table.Footer table={@table} label="Pages of days"/> }
  </section>
}

action confirm_delete(opening: Opening, name: Text) {
  skip if running

  if await dialog.confirm(
    "Delete {name}?",
    detail: "It will no longer count in its month's totals, or in planning its site.",
    accept: "Delete",
    is_destructive: true,
  ) {
    pantry.delete_day(opening)
  }
}

view DeleteButton(row: DayRow) {
  live name = locale.date(row.date) + if row.site.is_empty() { "" } else { " at {row.site}" }

  <button
    class="icon ghost screen-only"
    aria-label="Delete {@name}"
    on.click={confirm_delete(row.opening, @name)}
  >
    <Icon name={icons.trash_2}/>
  </button>
}

view Months() {
  live columns = [data_table.column("month", "Month")] + count_columns()
  live table = data_table.table(month_totals(pantry.listed.days), row => "{row.month}", @columns)

  <section class="panel months">
    <h2>"By month"</h2>
    <data_table.Table table={@table} label="Totals by month">
      view cell(row, field) {
        match field {
          "month" => "{locale.month_name(row.month.month)} {row.month.year}"
          else => "{@table.cell_text(row, field)}"
        }
      }
    </data_table.Table>
    <data_table.Footer table={@table} label="Pages of months"/>
  </section>
}
