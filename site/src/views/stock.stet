// What's on the truck, and what a basic share of it is.
import icons { Icon }
import unicode
import ../pantry
import ../rules/catalog { common_foods }
import ../rules/food { Food, Group, Stock }
import ../rules/rate { Basic, Rate, full_turns }
import ../rules/shelf { Shelf }
import ../rules/supply { supply_of }
import ../steps
import ./food_dialog { FoodDialog, Subject }
import ./plan { PlanCard }
import ./supplies { SupplyRow }

pub view StockScreen() {
  <div class="stock">
    <PlanCard/>
    for shelf in pantry.today.shelves { <ShelfCard shelf={shelf}/> }
  </div>
}

view ShelfCard(shelf: Shelf) {
  var editing: Subject? = none

  live unlisted = common_foods(shelf.group).filter(label => {
    not shelf.foods.any(food => unicode.name_key(food.label.name) == unicode.name_key(label.name))
  })

  <section class="panel" data-group={shelf.group.name} aria-label={shelf.group.label}>
    <header>
      <h2>{shelf.group.label}</h2>
      <BasicShare group={shelf.group} basic={shelf.basic}/>
    </header>
    <ul>
      for food in shelf.foods {
        <FoodRow group={shelf.group} food={food} on.open={@editing = :listed(food)}/>
      }
    </ul>
    <div class="additions">
      for label in @unlisted key label.name {
        <button aria-label="Add {label.name}" on.click={@editing = :common(label)}>
          "{label.emoji} {label.name}"
        </button>
      }
      <button aria-label="Add other {shelf.group.name}" on.click={@editing = :other}>
        <Icon name={icons.plus}/>"Other"
      </button>
    </div>
    if not shelf.foods.is_empty() {
      <footer>
        <SupplyRow
          title={shelf.rate.label}
          supply={supply_of(shelf, pantry.crowd, pantry.today.arrivals())}
        />
      </footer>
    }
    if @editing is some(subject) {
      <FoodDialog group={shelf.group} subject={subject} on.close={@editing = none}/>
    }
  </section>
}

view BasicShare(group: Group, basic: Rate) {
  fn choose(rate: Rate) {
    steps.set_basic(group, Basic.of(rate) else panic("only basic shares are offered"))
  }

  <label class="basic">
    "Basic share"
    <select aria-label="Basic share of {group.name}" value={basic} on.change={choose(value)}>
      for rate in Rate.all if rate.turns == full_turns {
        <option value={rate.name}>{rate.label}</option>
      }
    </select>
  </label>
}

view FoodRow(group: Group, food: Food, on.open) {
  <li class="food">
    <span class="emoji" aria-hidden="true">{food.label.emoji}</span>
    <div>
      <strong>{food.label.name}</strong>
      <small>{food.label.contains.map(ingredient => Text(ingredient.label)).join(", ")}</small>
      <label class="first">
        <input
          type="checkbox"
          aria-label="Give first: {food.label.name}"
          checked={food.is_marked}
          on.change={steps.mark_food(group, food, checked)}
        />
        "Give first"
      </label>
    </div>
    <input
      inputmode="numeric"
      aria-label="{food.label.name} in stock"
      value={Stock(food.left)}
      on.change={steps.recount_food(group, food, value)}
    />
    <button class="icon ghost" aria-label="Edit {food.label.name}" on.click={on.open()}>
      <Icon name={icons.pencil}/>
    </button>
  </li>
}
