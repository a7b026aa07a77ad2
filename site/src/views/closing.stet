// Closing the day, taking its totals away, and starting the next.
import browser
import icons { Icon }
import widgets/dialog
import ../pantry
import ../rules/totals { spreadsheet }
import ../steps

action close_day() {
  skip if running

  waiting = pantry.today.line.size
  if waiting > 0 {
    question = "Close with {waiting.with_noun("household", "households")} still in line?"
    if not await dialog.confirm(
      question,
      detail: "They'll be counted as not served.",
      accept: "Close anyway",
    ) {
      return
    }
  }

  steps.close_day()
}

action start_over() {
  skip if running

  detail = "This erases today's rows for each food, so download or print them first. Past days keeps the totals of any day that issued a ticket, and the food that's left stays on the list."
  if await dialog.confirm(
    "Start a new day?",
    detail: detail,
    accept: "Erase and start",
    is_destructive: true,
  ) {
    pantry.start_new_day()
  }
}

// Another tab may move on while this one is asking, and the answer mustn't go to a different day.
task withdraw_questions {
  restart on pantry.today.phase, pantry.opened_at

  close_day.stop()
  start_over.stop()
}

fn download() {
  date = pantry.opened_on.map(day => "-{day}") else ""
  kind = if pantry.is_practice { "practice" } else { "pantry" }
  Files.download(File([spreadsheet(pantry.today)], "{kind}-totals{date}.csv"))
}

pub view ClosingButtons() {
  <div class="row screen-only">
    <button on.click={download()}><Icon name={icons.download}/>"Download"</button>
    <button on.click={Window.print()}><Icon name={icons.printer}/>"Print"</button>
    if pantry.today.phase == :open {
      <button class="primary" on.click={close_day()}>"Close the day"</button>
    } else {
      <button on.click={pantry.open_line()}>"Reopen"</button>
      if not pantry.is_practice {
        <button class="primary" on.click={start_over()}>"Start a new day"</button>
      }
    }
  </div>
}
