// The household at the table, and its bag.
import icons { Icon }
import ../pantry
import ../rules/bag { bag_changes, front_bag }
import ../rules/household { Household, Ticket }
import ../steps
import ./bag_part { BagPart }
import ./details { Details, DietTags, HouseholdDialog, count_people }
import ./plan { OpenButton }

pub type Ending = served | left

// The next household appears under the same finger, so the second half of a double tap is ignored.
pub action finish(ticket: Ticket, ending: Ending) {
  skip if running

  match ending {
    :served => steps.serve(ticket)
    :left => steps.leave(ticket)
  }

  await sleep(600ms)
}

pub view AtTable() {
  <section class="panel table" aria-label="At the table" tabindex="-1">
    if pantry.today.phase == :setting_up {
      <div class="nobody">
        <Icon name={icons.clock}/>
        <h2>"Signing in early"</h2>
        <p>"Tap in the households that are already here. Bags will show once the line is open."</p>
        <OpenButton/>
      </div>
    } else if pantry.today.line.first() is some(household) {
      <Bag household={household}/>
    } else {
      <div class="nobody">
        <Icon name={icons.shopping_basket}/>
        <h2>"Nobody is at the table"</h2>
        <p>"Tap in a household as it arrives, and its bag will show here."</p>
      </div>
    }
  </section>
}

view Bag(household: Household) {
  live parts = front_bag(pantry.today)
  live total = @parts.sum(part => part.items.sum(item => item.count))

  <Heading key={household.ticket} household={household}/>
  <div class="parts" key={household.ticket}>
    for part in @parts { <BagPart ticket={household.ticket} part={part}/> }
  </div>
  <footer>
    <ChangeNotice/>
    <button class="primary serve" on.click={finish(household.ticket, :served)}>
      <Icon name={icons.check}/>
      "Served #{household.ticket} · {@total.with_noun("item", "items")}"
    </button>
  </footer>
}

// This sits with the Served button, so that it's in sight however far the bag is scrolled.
view ChangeNotice() {
  live changes = bag_changes(pantry.today)

  if not @changes.is_empty() {
    <div class="alert warning bag-changed" role="alert">
      <b>"This bag has changed"</b>
      <ul>
        for change in @changes { <li>"{change.name} was {change.was}, now {change.now}"</li> }
      </ul>
    </div>
  }
}

view Heading(household: Household) {
  var is_editing = false

  <header>
    <h2><span class="ticket">"#{household.ticket}"</span>" {count_people(household.people)}"</h2>
    <div class="diets"><DietTags diets={household.diets}/></div>
    <div>
      <button class="ghost" on.click={@is_editing = true}><Icon name={icons.pencil}/>"Edit"</button>
      <button class="ghost" on.click={finish(household.ticket, :left)}>
        <Icon name={icons.log_out}/>"Left the line"
      </button>
    </div>
  </header>
  if @is_editing {
    <HouseholdDialog
      title="Edit #{household.ticket}"
      latest={Details { people: household.people, diets: household.diets }}
      on.save={steps.correct_household(household.ticket, value.people, value.diets)}
      on.close={@is_editing = false}
    />
  }
}
