// Pantry Line Portions: a counter for a mobile pantry, which adjusts each household's portions so
// that the end of the line gets a fair share.
import icons { Icon }
import widgets/toasts
import ./pantry
import ./views/stock { StockScreen }

view Page() {
  <div class="app">
    <header class="bar">
      <h1><Icon name={icons.shopping_basket}/><span>"Pantry Line Portions"</span></h1>
      <UndoButton/>
    </header>
    <main><StockScreen/></main>
    <toasts.ToastList/>
  </div>
}

view UndoButton() {
  <button
    class="undo"
    aria-label="Undo"
    disabled={pantry.undoable_step is none}
    on.click={pantry.undo_step()}
  >
    <Icon name={icons.undo_2}/>
    "Undo"
    if pantry.undoable_step is some(name) { <small>{name}</small> }
  </button>
}
