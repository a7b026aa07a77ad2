// The pad for tapping in arrivals, and the households that are waiting.
import ../pantry
import ../rules/diet { Diet }
import ../rules/household { Household, People, Ticket }
import ../steps
import ./details { Details, DietTags, DietToggles, HouseholdDialog, count_people }

pub const pad_sizes: List<People> = [1, 2, 3, 4, 5, 6, 7, 8, 9]

// What's marked by hand is for whoever comes next. An undone arrival's restrictions wait for its
// own ticket, ready for the right size.
var hand_marked: List<Diet> = []
var undone_diets = Map<Ticket, List<Diet>>()

live next_ticket = Ticket(pantry.today.last_ticket + 1)

live next_diets = Diet.all.filter(diet => {
  @hand_marked.has(diet) or (@undone_diets.get(@next_ticket)?.has(diet) else false)
})

// No restriction is carried from one day into another, whichever tab goes there.
task forget_diets {
  restart on pantry.is_practice, pantry.day_number

  @hand_marked.clear()
  @undone_diets.clear()
}

fn mark(diets: [Diet]) {
  @hand_marked = diets.filter(diet => @hand_marked.has(diet) or not @next_diets.has(diet))
  if edit @undone_diets.get(@next_ticket) is some(waiting) {
    waiting.retain(diet => diets.has(diet))
  }
}

pub fn add_arrival(people: People) {
  ticket = @next_ticket
  steps.arrive(people, @next_diets)
  @hand_marked.clear()
  _ = @undone_diets.swap_remove(ticket)
}

// Starting practice and skipping ahead issue tickets too, but they also move the day's opening.
pub fn undo_tap() {
  opened_at = pantry.opened_at
  newest = copy pantry.today.line.first_where(home => home.ticket == pantry.today.last_ticket)
  pantry.undo_step()
  if newest is some(home) and home.ticket == @next_ticket and pantry.opened_at == opened_at {
    @undone_diets[home.ticket] = home.diets
  }
}

pub view ArrivalPad() {
  var is_entering_large = false

  <section class="panel arrivals">
    <h2>"Who just arrived?"</h2>
    <DietToggles legend="Mark any restrictions first" diets={@next_diets} on.change={mark(value)}/>
    <fieldset class="pad">
      <legend>"Then tap the household's size"</legend>
      for people in pad_sizes {
        <button aria-label="Add a household of {people}" on.click={add_arrival(people)}>
          "{people}"
        </button>
      }
      <button
        class="more"
        aria-label="Add a household of 10 or more"
        on.click={@is_entering_large = true}
      >
        "10+"
      </button>
    </fieldset>
    if @is_entering_large {
      <HouseholdDialog
        title="Add a large household"
        latest={Details { people: 10, diets: @next_diets }}
        on.save={
          mark(value.diets)
          add_arrival(value.people)
        }
        on.close={@is_entering_large = false}
      />
    }
  </section>
}

pub view WaitingList() {
  live line = pantry.today.line
  live is_open = pantry.today.phase == :open

  <section class="panel waiting">
    <header>
      <h2>"In line"</h2>
      if @line.size > 0 {
        <p role="status">
          "{count_people(@line.sum(home => home.people))} · last ticket #{pantry.today.last_ticket}"
        </p>
      }
    </header>
    if @line.is_empty() { <p class="muted">"Nobody is waiting."</p> }
    <ol>
      for place, household in @line {
        <WaitingRow household={household} is_open={@is_open} is_at_table={@is_open and place == 0}/>
      }
    </ol>
  </section>
}

view WaitingRow(household: Household, is_open: Bool, is_at_table: Bool) {
  <li>
    <button
      class="plain"
      disabled={not is_open}
      aria-current={if is_at_table { "true" }}
      data-tip={if is_open and not is_at_table { "Call to the table" }}
      on.click={if not is_at_table { steps.call(household.ticket) }}
    >
      <b class="ticket">"#{household.ticket}"</b>
      <span class="people">{count_people(household.people)}</span>
      <DietTags diets={household.diets}/>
    </button>
  </li>
}
