// The bar along the top, and which screen it has chosen.
import icons { Icon }
import widgets/tabs
import ../pantry
import ../rules/day { Phase }
import ../steps

pub table Screen | label: Str {
  counter        | "Counter"
  stock          | "Stock"
  totals         | "Totals"
  past           | "Past days"
}

fn screens_while(phase: Phase) -> List<Screen> {
  match phase {
    :setting_up => [:counter, :stock, :past]
    :open => [:counter, :stock, :totals, :past]
    :closed => [:totals, :past]
  }
}

table first_screen(phase: Phase) -> Screen {
  :setting_up => :stock
  :open       => :counter
  :closed     => :totals
}

pub var screen = first_screen(pantry.today.phase)

pub fn show_screen(chosen: Screen) { @screen = chosen }

// Each part of the day starts at its first screen, unless the past days are being read.
task follow_phase {
  restart on pantry.today.phase

  if @screen != :past { @screen = first_screen(pantry.today.phase) }
}

pub view TopBar(on.help) {
  <header class="bar screen-only">
    <h1><Icon name={icons.shopping_basket}/><span>"Pantry Line Portions"</span></h1>
    <UndoButton/>
    <tabs.Tabs
      id="screens"
      class="screens"
      aria-label="Screens"
      items={screens_while(pantry.today.phase)}
      selected={@screen}
      on.select={@screen = value}
    >
      view label(each) { {each.label} }
    </tabs.Tabs>
    <button class="icon" aria-label="How it works" on.click={on.help()}>
      <Icon name={icons.circle_question_mark}/>
    </button>
  </header>
}

view UndoButton() {
  <button
    class="undo"
    aria-label="Undo"
    disabled={pantry.undoable_step is none}
    on.click={steps.undo()}
  >
    <Icon name={icons.undo_2}/>
    "Undo"
    if pantry.undoable_step is some(name) { <small>{name}</small> }
  </button>
}
