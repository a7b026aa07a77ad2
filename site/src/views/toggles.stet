// A row of buttons, any number of which can be on.
pub view Toggles<T: Equal + Copy + Owned>(
  legend: Str,
  all: [T],
  chosen: [T],
  label: view(T),
  on.change: List<T>,
) {
  <fieldset class="toggles">
    <legend>{legend}</legend>
    for i, choice in all key i {
      <button
        type="button"
        aria-pressed={chosen.has(choice)}
        on.click={on.change(all.filter(each => chosen.has(each) != (each == choice)))}
      >
        label(choice)
      </button>
    }
  </fieldset>
}
