// The past days' totals for each calendar month, and the download that has both.
import csv
import fields
import time { YearMonth }
import ./past { PastDay }

pub data MonthTotal { month: YearMonth, households: Int, people: Int, unserved: Int, given: Int }
pub MonthTotal is fields.Fields

// The months in which any of these days opened, newest first.
pub fn month_totals(days: [PastDay]) -> List<MonthTotal> {
  claim every day in days {
    result.count(total => total.month == day.date.year_month()) == 1
  }

  claim every total in result { total.adds_up(days) }

  var months = List<YearMonth>()
  for done, day in days {
    invariant every each in days[..done] { months.has(each.date.year_month()) }
    invariant every each: YearMonth { months.count(month => month == each) <= 1 }

    month = day.date.year_month()
    if not months.has(month) { months.push(month) }
  }

  months.sort_by(month => (-month.year, -month.month))
  months.map(month => total_for(month, days))
}

spec fn MonthTotal.adds_up(self, days: [PastDay]) -> Bool {
  own = days.filter(day => day.date.year_month() == @month)
  @households == own.sum(day => day.totals.households)
    and @people == own.sum(day => day.totals.people)
    and @unserved == own.sum(day => day.totals.unserved)
    and @given == own.sum(day => day.totals.given)
}

fn total_for(month: YearMonth, days: [PastDay]) -> MonthTotal {
  claim result.month == month and result.adds_up(days)

  var total = MonthTotal { month, households: 0, people: 0, unserved: 0, given: 0 }
  for day in days {
    if day.date.year_month() != month { continue }
    total.households += day.totals.households
    total.people += day.totals.people
    total.unserved += day.totals.unserved
    total.given += day.totals.given
  }

  total
}

const counts: List<Text> = [
  "Households served",
  "People served",
  "Households not served",
  "Items given out",
]

pub fn past_spreadsheet(days: [PastDay]) -> Text {
  var sheet = csv.Writer.for_people(',', columns: [:general, :words])
  sheet.write_row(["Date", "Site"] + counts + ["Items left"])
  for day in days {
    sums = day.totals
    numbers = [sums.households, sums.people, sums.unserved, sums.given, sums.left]
    sheet.write_row(["{day.date}", day.site else ""] + numbers.map(number => "{number}"))
  }

  sheet.write_row(["Month", ""] + counts + [""])
  for total in month_totals(days) {
    numbers = [total.households, total.people, total.unserved, total.given]
    sheet.write_row(["{total.month}", ""] + numbers.map(number => "{number}") + [""])
  }

  // Excel needs this mark to read the file as UTF-8.
  "\u{feff}{sheet.take_text()}"
}
