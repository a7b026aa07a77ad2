// The day that's on the screen, which is saved in the browser after every step. Other files change
// it only through the functions here, so that every step can be undone.
import json { Json }
import locale
import storage
import time
import extra/undo
import widgets/toasts
import ./rules/day { Day, Refusal }
import ./rules/diet { Diet }
import ./rules/food { Count }
import ./rules/household { Minute }
import ./rules/past { NoSuchDay, Opening, Past, PastDay, as_past }
import ./rules/practice
import ./rules/site { SiteName }

data Session { day: Day, opened_at: Moment? = none, number: Count = 0 }

// During practice, the real day waits in `real_session`. `last_step` says what Undo would take
// back.
data Saved { session: Session, real_session: Session? = none, last_step: Text = "" }
Saved is Json

// Undo has to know whether a step was an arrival, and with which restrictions.
pub type StepKind = arrival(List<Diet>) | other

// What Undo goes back to. It has the past days only if the step changed them.
data Before { saved: Saved, past: Past? = none, kind: StepKind = :other }

var history = undo.History<Before>.new(max_steps: 100)
var clock = Clock.now()

live store = storage.slot(
  "pantry",
  Saved { session: Session { day: Day() } },
  area: :unsent,
  on.outside_change: @history.clear(),
)

// These are saved apart from today, so that a tap never has to copy or write them. They're in a
// slot, and not in records, since a day has to be saved here in the same instant that it's erased
// there.
live past_store =
  storage.slot("past_days", Past(), area: :unsent, on.outside_change: @history.clear())

pub live real_opening = @store.value.real().opening()
live closed_day = @store.value.real().as_past()

// Today is listed only from its own session, even if a failed save has left it in both places.
pub live earlier: Past = {
  var past = copy @past_store.value
  if @real_opening is some(opening) { past.remove(opening) }
  past
}

pub live listed: Past = {
  var past = copy @earlier
  if @closed_day is some(day) { past.add(day) }
  past
}

pub live is_past_unreadable = @past_store.is_unreadable
pub live today = @store.value.session.day
pub live day_number = @store.value.session.number
pub live now = @store.value.session.minute_at(@clock)
pub live crowd = @today.crowd(@now)
pub live opened_at = @store.value.session.opened_at
pub live opened_on = locale.local_date(@opened_at else @clock)
pub live is_unreadable = @store.is_unreadable
pub live is_practice = @store.value.real_session is not none
pub live undoable_step: Text? = if @history.can_undo() { @store.value.last_step } else { none }

task keep_time {
  loop {
    await sleep(10s)
    @clock = Clock.now()
  }
}

// A device's clock can be set back, which mustn't take the day to before it opened.
fn Session.minute_at(self, moment: Moment) -> Minute {
  opening = @opened_at else return 0
  max(0, (moment - opening).ms() / 60_000)
}

fn Session.opening(self) -> Opening? { Opening { at: try @opened_at, number: @number } }

fn Session.as_past(self) -> PastDay? {
  opening = try @opening()
  as_past(@day, opening, locale.local_date(opening.at) else time.date(opening.at))
}

fn Saved.real(self) -> read Session {
  if @real_session is some(session) { session } else { @session }
}

// What can be refused about starting a day, or during practice. A Day knows nothing of these.
type SessionRefusal = not_closed | site_in_practice | deleting_in_practice

table explain(refusal: Refusal) -> Str {
  :not_open      => "The line isn't open."
  :not_in_line   => "That household is no longer in line."
  :no_such_food  => "That food is no longer on the list."
  :already_given => "Some of that food has been given out, so it has to stay in the totals."
}

table explain_session(refusal: SessionRefusal) -> Str {
  :not_closed           => "The day is still open."
  :site_in_practice     => "A practice day has no site."
  :deleting_in_practice => "No day can be deleted during practice."
}

// Saves a change, and returns what it replaced. A refusal usually means that another tab got there
// first.
fn save(
  name: Str,
  change: pure fn(edit Saved, Moment) fails Refusal | SessionRefusal | NoSuchDay,
) -> Saved? {
  moment = Clock.now()
  @clock = moment
  @store.change(saved => {
    previous = copy saved
    change(edit saved, moment)
    saved.last_step = name
    previous
  }) catch failure {
    reason = match failure {
      Refusal(refusal) => explain(refusal)
      SessionRefusal(refusal) => explain_session(refusal)
      NoSuchDay(_) => "That day is no longer one of the earlier days."
    }

    toasts.show(reason, kind: :warning)
    return none
  }
}

// Makes a change as one step that can be undone.
fn step(
  name: Str,
  change: pure fn(edit Saved, Moment) fails Refusal | SessionRefusal,
  kind: StepKind = :other,
) {
  saved = save(name, change) else return
  @history.record(Before { saved, kind })

  // Otherwise today could be saved over a day that never reached the list.
  if @past_store.has_failed {
    _ = change_past(_ => {})
  }
}

// Returns the past days as they were.
fn change_past(change: pure fn(edit Past)) -> Past {
  @past_store.change(past => {
    previous = copy past
    change(edit past)
    previous
  })
}

// A closed day keeps the totals that it closed with, whatever another tab still has to send.
pub fn change_day(
  name: Str,
  change: pure fn(edit Day, Minute) fails Refusal,
  kind: StepKind = :other,
) {
  step(name, (saved, moment) => {
    if saved.session.day.phase == :closed { fail Refusal.not_open }
    change(edit saved.session.day, saved.session.minute_at(moment))
  }, kind: kind)
}

pub fn open_line() {
  past = copy @earlier
  step("opening the line", (saved, moment) => {
    past.open_line(edit saved.session.day, saved.session.minute_at(moment))
    saved.session.opened_at = saved.session.opened_at else moment
  })
}

pub fn choose_site(name: SiteName?) {
  past = copy @earlier
  step("the site", (saved, moment) => {
    if saved.real_session is not none { fail SessionRefusal.site_in_practice }
    past.choose_site(edit saved.session.day, name, saved.session.minute_at(moment))
  })
}

// Another tab may have reopened the day while this one was asking.
pub fn start_new_day() {
  before = save("starting a new day", (saved, _) => {
    if saved.session.day.phase != :closed { fail SessionRefusal.not_closed }
    saved.session = Session { day: saved.session.day.next(), number: saved.session.number + 1 }
  }) else return

  // This comes second, so that the old day has made room for it if the storage is nearly full.
  ended = before.real().as_past()
  past = change_past(past => if ended is some(day) { past.add(day) })
  @history.record(Before { saved: before, past })
}

// Another tab may have begun to practice while this one was asking.
pub fn delete_day(opening: Opening) {
  days = copy @earlier
  before = save("deleting a day", (saved, moment) => {
    if saved.real_session is not none { fail SessionRefusal.deleting_in_practice }
    var remaining = copy days
    remaining.delete(opening, edit saved.session.day, saved.session.minute_at(moment))
  }) else return

  past = change_past(past => past.remove(opening))
  @history.record(Before { saved: before, past })
}

pub fn start_practice() {
  step("starting practice", (saved, moment) => {
    saved.real_session = saved.real_session else copy saved.session
    saved.session = Session { day: practice.opening_day(), opened_at: moment }
  })
}

pub const skipped_minutes = 15

// Time is skipped by moving the opening back, so the clock itself is never wrong.
pub fn skip_ahead() {
  step("skipping ahead", (saved, moment) => {
    if saved.real_session is none { return }

    start = saved.session.minute_at(moment)
    for minute in 1..=skipped_minutes {
      practice.pass_minute(edit saved.session.day, start + minute)
    }

    saved.session.opened_at = saved.session.opened_at.map(opening => opening - 1m * skipped_minutes)
  })
}

pub fn end_practice() {
  step(
    "ending practice",
    (saved, _) => saved.session = saved.real_session.take() else saved.session,
  )

  // Undo mustn't bring made-up households into the real day.
  @history.clear()
}

// Takes back the last step, if there is one, and returns what kind it was.
pub fn undo_step() -> StepKind? {
  var before = Before { saved: @store.value }
  if not @history.undo(edit before) { return none }
  if before.past is some(past) { @past_store.set(past) }
  @store.set(before.saved)
  before.kind
}
