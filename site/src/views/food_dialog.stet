// The form for adding a food, or for correcting what its label says.
import unicode
import widgets/dialog
import ../pantry
import ../rules/diet { Ingredient }
import ../rules/food { Food, Group, Label, Stock }
import ../rules/merge { merge_entry, merge_marks }
import ../steps
import ./toggles { Toggles }

pub type Subject = common(Label) | other | listed(Food)

fn starting_label(group: Group, subject: Subject) -> Label {
  match subject {
    :common(label) => label
    :other => Label { name: "", emoji: group.emoji }
    :listed(food) => food.label
  }
}

pub view FoodDialog(group: Group, subject: Subject, on.close) {
  var label = starting_label(group, subject)
  var count: Stock? = none

  // A blank list of ingredients makes a food safe for everyone, so it's never taken for granted.
  var is_plain = subject is not :other and starting_label(group, subject).contains.is_empty()
  var problem: Text? = none

  live listed: Food? = if subject is :listed(food) { food } else { none }
  live title = if subject is :listed(food) {
    "Edit {food.label.name}"
  } else {
    "Add to {group.label}"
  }

  fn find_problem() -> Text? {
    name = unicode.name_key(@label.name)
    foods = pantry.today.shelf(group).foods
    if unicode.trim(@label.name).is_empty() { return "Give the food a name." }
    if foods.any(food => food.id != @listed?.id and unicode.name_key(food.label.name) == name) {
      return "That's already on the list. Change its count there."
    }

    if @listed is none and @count is none { return "Say how many came." }
    if @label.contains.is_empty() and not @is_plain {
      return "Mark what it contains, or tick “None of these”."
    }

    none
  }

  fn merged(opened: Food, entered: Label) -> Label {
    foods = pantry.today.shelf(group).foods
    latest = foods.first_where(food => food.id == opened.id)?.label else return entered
    Label {
      ..latest,
      name: merge_entry(opened.label.name, entered.name, latest.name),
      contains: merge_marks(
        Ingredient.all, opened.label.contains, entered.contains, latest.contains,
      ),
    }
  }

  fn save() {
    @problem = find_problem()
    if @problem is not none { return }

    saved = Label { ..@label, name: unicode.trim(@label.name) }
    if @listed is some(food) {
      steps.relabel_food(group, food.id, merged(food, saved))
    } else if @count is some(left) {
      steps.add_food(group, saved, left)
    }

    on.close()
  }

  fn remove(food: Food) {
    steps.remove_food(group, food)
    on.close()
  }

  <dialog.Dialog aria-label={@title} on.close={on.close()}>
    <form on.submit={save()}>
      <h2>{@title}</h2>
      <label>
        "Name" <input maxlength="40" autofocus={subject is :other} value={edit @label.name}/>
      </label>
      if @listed is none {
        <label>
          "How many"
          <input inputmode="numeric" autofocus={subject is :common(_)} value={edit @count}/>
        </label>
      }
      <Toggles
        legend="Check the packet. It contains:"
        all={Ingredient.all}
        chosen={@label.contains}
        on.change={(@label.contains, @is_plain) = (value, false)}
      >
        view label(ingredient) { {ingredient.label} }
      </Toggles>
      <label>
        <input
          type="checkbox"
          checked={edit @is_plain}
          on.change={if checked { @label.contains = [] }}
        />
        "None of these"
      </label>
      if @problem is some(message) { <p class="danger" role="alert">{message}</p> }
      <footer>
        if @listed is some(food) and food.given == 0 {
          <button type="button" class="danger ghost" on.click={remove(food)}>"Remove"</button>
        }
        <button type="button" on.click={on.close()}>"Cancel"</button>
        <button class="primary">"Save"</button>
      </footer>
    </form>
  </dialog.Dialog>
}
