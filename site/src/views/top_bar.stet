// The bar along the top, and which screen it has chosen.
import icons { Icon }
import widgets/tabs
import ../pantry
import ./line { undo_tap }

pub table Screen | label: Str {
  counter        | "Counter"
  stock          | "Stock"
  totals         | "Totals"
}

pub var screen = Screen.counter

// Each time the line opens, the volunteer starts at the counter.
task return_to_counter {
  run while pantry.today.phase != :open

  @screen = :counter
}

pub view TopBar(on.help) {
  <header class="bar screen-only">
    <h1><Icon name={icons.shopping_basket}/><span>"Pantry Line Portions"</span></h1>
    <UndoButton/>
    if pantry.today.phase == :open {
      <tabs.Tabs
        id="screens"
        class="screens"
        aria-label="Screens"
        items={Screen.all}
        selected={@screen}
        on.select={@screen = value}
      >
        view label(each) { {each.label} }
      </tabs.Tabs>
    }
    <button class="icon" aria-label="How it works" on.click={on.help()}>
      <Icon name={icons.circle_question_mark}/>
    </button>
  </header>
}

view UndoButton() {
  <button
    class="undo"
    aria-label="Undo"
    disabled={pantry.undoable_step is none}
    on.click={undo_tap()}
  >
    <Icon name={icons.undo_2}/>
    "Undo"
    if pantry.undoable_step is some(name) { <small>{name}</small> }
  </button>
}
