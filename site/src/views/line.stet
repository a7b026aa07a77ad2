// The pad for tapping in arrivals, and the households that are waiting.
import ../next_arrival
import ../pantry
import ../rules/household { Household, People }
import ../steps
import ./details { Details, DietTags, DietToggles, HouseholdDialog, count_people }

pub const pad_sizes: List<People> = [1, 2, 3, 4, 5, 6, 7, 8, 9]

pub view ArrivalPad() {
  var is_entering_large = false

  <section class="panel arrivals">
    <h2>"Who just arrived?"</h2>
    <DietToggles
      legend="Mark any restrictions first"
      diets={next_arrival.diets}
      on.change={next_arrival.mark(value)}
    />
    <fieldset class="pad">
      <legend>"Then tap the household's size"</legend>
      for people in pad_sizes {
        <button aria-label="Add a household of {people}" on.click={steps.arrive(people)}>
          "{people}"
        </button>
      }
      <button
        class="more"
        aria-label="Add a household of 10 or more"
        on.click={@is_entering_large = true}
      >
        "10+"
      </button>
    </fieldset>
    if @is_entering_large {
      <HouseholdDialog
        title="Add a large household"
        latest={Details { people: 10, diets: next_arrival.diets }}
        on.save={
          next_arrival.mark(value.diets)
          steps.arrive(value.people)
        }
        on.close={@is_entering_large = false}
      />
    }
  </section>
}

pub view WaitingList() {
  live line = pantry.today.line
  live is_open = pantry.today.phase == :open

  <section class="panel waiting">
    <header>
      <h2>"In line"</h2>
      if @line.size > 0 {
        <p role="status">
          "{count_people(@line.sum(home => home.people))} · last ticket #{pantry.today.last_ticket}"
        </p>
      }
    </header>
    if @line.is_empty() { <p class="muted">"Nobody is waiting."</p> }
    <ol>
      for place, household in @line {
        <WaitingRow household={household} is_open={@is_open} is_at_table={@is_open and place == 0}/>
      }
    </ol>
  </section>
}

view WaitingRow(household: Household, is_open: Bool, is_at_table: Bool) {
  <li>
    <button
      class="plain"
      disabled={not is_open}
      aria-current={if is_at_table { "true" }}
      data-tip={if is_open and not is_at_table { "Call to the table" }}
      on.click={if not is_at_table { steps.call(household.ticket) }}
    >
      <b class="ticket">"#{household.ticket}"</b>
      <span class="people">{count_people(household.people)}</span>
      <DietTags diets={household.diets}/>
    </button>
  </li>
}
