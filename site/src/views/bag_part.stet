// One food group's part of a bag, with the buttons for declining it.
import icons { Icon }
import ../pantry
import ../rules/bag { Item, Part }
import ../rules/household { Ticket }
import ../steps

pub view BagPart(ticket: Ticket, part: Part) {
  <div class="part" role="group" aria-label={part.group.label} data-group={part.group.name}>
    <header>
      <h3>{part.group.label}</h3>
      <small class="rate">{pantry.today.shelf(part.group).rate.label}</small>
      if pantry.today.recent_change(part.group) is some(change) {
        <small class="changed" tabindex="0" data-tip="It was {change.from.label}">
          if change.to.is_above(change.from) { "▲ Just raised" } else { "▼ Just lowered" }
        </small>
      }
      if part.extras > 0 { <small class="extras">"Includes {part.extras} extra"</small> }
    </header>
    <div class="contents">
      for item in part.items key item.food.id { <ItemRow ticket={ticket} item={item}/> }
      if part.shortfall is some(shortfall) { <p class="shortfall">{shortfall.reason}</p> }
      if not part.unsafe.is_empty() {
        <p class="unsafe">"Not for them: {part.unsafe.map(food => food.label.name).join(", ")}"</p>
      }
      for food in part.declined {
        <p class="declined">
          <span>"{food.label.name} declined"</span>
          <button
            class="link"
            aria-label="Offer {food.label.name} again"
            on.click={steps.offer_again(ticket, food)}
          >
            "Offer again"
          </button>
        </p>
      }
    </div>
  </div>
}

view ItemRow(ticket: Ticket, item: Item) {
  live name = item.food.label.name

  <div class="item" class.none={item.count == 0}>
    <span class="emoji" aria-hidden="true">{item.food.label.emoji}</span>
    <p>
      <span class="what"><b>"{item.count}"</b>" × {@name}"</span>
      if item.is_substitute { <small class="substitute">"substitute"</small> }
    </p>
    if item.can_add {
      <button
        class="icon"
        aria-label="One more {@name}"
        data-tip="One more"
        on.click={steps.take_only(ticket, item, item.count + 1)}
      >
        <Icon name={icons.plus}/>
      </button>
    }
    <button
      class="icon"
      aria-label="One fewer {@name}"
      data-tip="One fewer, with no substitute"
      disabled={item.count == 0}
      on.click={steps.take_only(ticket, item, item.count - 1)}
    >
      <Icon name={icons.minus}/>
    </button>
    <button
      aria-label="Decline {@name}"
      data-tip="Decline, and offer a substitute"
      on.click={steps.decline(ticket, item.food)}
    >
      "Decline"
    </button>
  </div>
}
