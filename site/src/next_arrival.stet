// The restrictions that are marked for the next household to arrive.
import ./pantry
import ./rules/diet { Diet }
import ./rules/household { Ticket }

// What's marked by hand is for whoever comes next. An undone arrival's restrictions wait for its
// own ticket, ready for the right size.
var hand_marked: List<Diet> = []
var undone_diets = Map<Ticket, List<Diet>>()

live ticket = Ticket(pantry.today.last_ticket + 1)

pub live diets = Diet.all.filter(diet => {
  @hand_marked.has(diet) or (@undone_diets.get(@ticket)?.has(diet) else false)
})

// No restriction is carried from one day into another, whichever tab goes there.
task forget_diets {
  restart on pantry.is_practice, pantry.day_number

  @hand_marked.clear()
  @undone_diets.clear()
}

pub fn mark(chosen: [Diet]) {
  @hand_marked = chosen.filter(diet => @hand_marked.has(diet) or not @diets.has(diet))
  if edit @undone_diets.get(@ticket) is some(waiting) { waiting.retain(diet => chosen.has(diet)) }
}

// Returns what's marked, for the household that's about to get the next ticket, and unmarks it.
pub fn take_diets() -> List<Diet> {
  marked = copy @diets
  @hand_marked.clear()
  _ = @undone_diets.swap_remove(@ticket)
  marked
}

// Once an arrival has been undone, its ticket is the next again.
pub fn restore(undone: [Diet]) { @undone_diets[@ticket] = undone }
