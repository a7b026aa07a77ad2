// Pantry Line Portions: a counter for a mobile pantry, which adjusts each household's portions so
// that the end of the line gets a fair share.
import icons { Icon }
import widgets/dialog
import widgets/tabs
import widgets/toasts
import ./pantry
import ./views/counter { CounterScreen }
import ./views/report { ReportScreen }
import ./views/stock { StockScreen }
import ./views/welcome { PracticeBar, Welcome }

table Screen | label: Str {
  counter    | "Counter"
  stock      | "Stock"
  totals     | "Totals"
}

var screen = Screen.counter

// Each time the line opens, the volunteer starts at the counter.
task return_to_counter {
  run while pantry.today.phase != :open

  @screen = :counter
}

view Page() {
  <div class="app">
    <header class="bar screen-only">
      <h1><Icon name={icons.shopping_basket}/><span>"Pantry Line Portions"</span></h1>
      if pantry.today.phase == :open {
        <tabs.Tabs
          id="screens"
          class="screens"
          aria-label="Screens"
          items={Screen.all}
          selected={@screen}
          on.select={@screen = value}
        >
          view label(each) { {each.label} }
        </tabs.Tabs>
      }
      <UndoButton/>
    </header>
    if pantry.is_practice { <PracticeBar/> }
    <main>
      match pantry.today.phase {
        :setting_up => {
          <Welcome/>
          <StockScreen/>
        }
        :closed => <ReportScreen/>
        :open => <tabs.Panel id="screens">
          match @screen {
            :counter => <CounterScreen/>
            :stock => <StockScreen/>
            :totals => <ReportScreen/>
          }
        </tabs.Panel>
      }
    </main>
    <toasts.ToastList/>
    <dialog.ConfirmDialog/>
  </div>
}

view UndoButton() {
  <button
    class="undo"
    aria-label="Undo"
    disabled={pantry.undoable_step is none}
    on.click={pantry.undo_step()}
  >
    <Icon name={icons.undo_2}/>
    "Undo"
    if pantry.undoable_step is some(name) { <small>{name}</small> }
  </button>
}
