// Pantry Line Portions: a counter for a mobile pantry, which adjusts each household's portions so
// that the end of the line gets a fair share.
import widgets/dialog
import widgets/shortcuts { Command, Keys }
import widgets/tabs
import widgets/toasts
import widgets/tooltips
import ./pantry
import ./rules/household { People }
import ./steps
import ./views/at_table
import ./views/counter { CounterScreen }
import ./views/help { HelpDialog }
import ./views/line { pad_sizes }
import ./views/past_days { PastScreen }
import ./views/report { ReportScreen }
import ./views/stock { StockScreen }
import ./views/top_bar { TopBar }
import ./views/welcome { PracticeBar, Welcome }

type Shortcut = arrive(People) | serve | undo | help

const named_keys: List<Command<Shortcut>> = [
  Command { id: :serve, label: "Serve the household at the table", keys: "s" },
  Command { id: :undo, label: "Undo", keys: "mod+z" },
  Command { id: :help, label: "How it works", keys: "?" },
]

const size_keys: List<Command<Shortcut>> = pad_sizes.map(people => {
  Command {
    id: Shortcut.arrive(people),
    label: "Add a household of {people}",
    keys: Keys("{people}"),
  }
})

var listener = shortcuts.Listener()
var shows_help = false

live is_at_counter = top_bar.screen == :counter
live is_serving = @is_at_counter and pantry.today.phase == :open

// A key that's held down would otherwise fill the line, or serve all of it.
fn press(key: KeyEvent) {
  if key.repeat { return }

  shortcut = @listener.press(key, named_keys + size_keys) else return
  match shortcut {
    :arrive(people) => if @is_at_counter { steps.arrive(people) }
    :serve => if @is_serving and pantry.today.line.first()?.ticket is some(ticket) {
      at_table.finish(ticket, :served)
    }
    :undo => steps.undo()
    :help => @shows_help = true
  }
}

view Page() {
  <div class="app" on.keydown={press(event)}>
    <TopBar on.help={@shows_help = true}/>
    if pantry.is_practice { <PracticeBar/> }
    <main>
      if pantry.is_unreadable {
        <p class="alert danger" role="alert">
          "The day that was saved in this browser couldn't be read, so this is a new one."
        </p>
      }
      // A form that's open in practice mustn't go on to the real day, if another tab ends that.
      <CurrentScreen key={pantry.is_practice}/>
    </main>
    if @shows_help {
      <HelpDialog commands={named_keys} on.close={@shows_help = false}/>
    }
    <toasts.ToastList/>
    <tooltips.Tooltips/>
    <dialog.ConfirmDialog/>
  </div>
}

view CurrentScreen() {
  if pantry.today.phase == :setting_up and top_bar.screen == :stock { <Welcome/> }
  <tabs.Panel id="screens">
    match top_bar.screen {
      :counter => <CounterScreen/>
      :stock => <StockScreen/>
      :totals => <ReportScreen/>
      :past => <PastScreen/>
    }
  </tabs.Panel>
}
