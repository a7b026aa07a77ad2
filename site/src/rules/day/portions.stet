// The settings that the portions depend on, and how each group's portion is reconsidered.
part of day

pub fn Day.set_outlook(edit self, outlook: Outlook, now: Minute) {
  claim @outlook == outlook
  claim @has_reconsidered(old self, now, Group.all)

  @remember_bag(Group.all)
  @outlook = outlook
  @reconsider_portions(now, news_for: Group.all)
}

// A site comes with a guess, so that the portions are reconsidered once, for both.
pub fn Day.set_site(edit self, site: Site?, outlook: Outlook, now: Minute) {
  claim succeeds == (old @phase != :closed)
  claim if fails { identical(self, old self) }
  claim if succeeds {
    identical(@site, site) and @outlook == outlook and @has_reconsidered(old self, now, Group.all)
  }

  if @phase == :closed { fail Refusal.not_open }

  @site = site
  @set_outlook(outlook, now)
}

pub fn Day.set_basic(edit self, group: Group, basic: Basic, now: Minute) {
  claim @shelf(group).basic == basic and keeps_up(@shelf(group), @crowd(now), @shelf(group).rate)
  claim every at, shelf in old @shelves { shelf.group == group or identical(@shelves[at], shelf) }

  @remember_bag([group])
  @shelves[Int(group)].basic = basic
  @set_rate(group, fresh_rate(@shelf(group), @crowd(now)))
  @forget_restored()
}

const no_news: List<Group> = []

// Each rate has been reconsidered for the stock and the line as they are now, and has changed only
// if it had to. Before the line opens there's no past to keep to.
spec fn Day.has_reconsidered(self, before: Day, now: Minute, news_for: [Group]) -> Bool {
  (every at, shelf in before.shelves { @has_fair_turns(at, shelf, @crowd(now)) })
    and (@phase == :setting_up or every at, shelf in @shelves {
      unchanged = Shelf { ..shelf, rate: before.shelves[at].rate }
      is_justified(unchanged, @crowd(now), shelf.rate, news_for.has(shelf.group))
    })
}

// A group's turns take up where the last group's left off, unless that would lower its rate. A rate
// comes down only if it had to with the turns that it had, so never for another group's sake.
spec fn Day.has_fair_turns(self, at: Size, before: Shelf, crowd: Crowd) -> Bool {
  require at < @shelves.size

  shelf = @shelves[at]
  unchanged = Shelf { ..shelf, rate: before.rate, first_turn: before.first_turn }
  (if at > 0 and @shelves[at - 1].next_turn() returns turn and shelf.first_turn != turn {
    @phase != :setting_up
      and shelf.first_turn == before.first_turn
      and has_to_come_down(Shelf { ..unchanged, first_turn: turn }, crowd)
  })
    and if @phase != :setting_up and before.rate.is_above(shelf.rate) {
      has_to_come_down(unchanged, crowd)
    }
}

spec fn Day.differs_only_in_portions(self, before: Day) -> Bool {
  identical((@line, @visits, @gone, @site), (before.line, before.visits, before.gone, before.site))
    and (@phase, @outlook) == (before.phase, before.outlook)
    and (@last_ticket, @last_food_id) == (before.last_ticket, before.last_food_id)
    and every at, shelf in before.shelves {
      identical(@shelves[at], Shelf {
        ..shelf,
        rate: @shelves[at].rate,
        first_turn: @shelves[at].first_turn,
      })
    }
}

// Reconsiders each rate. The clock never calls this, and nor does a tap on the bag or an arrival
// behind it, so a portion doesn't change while it's being packed.
fn Day.reconsider_portions(edit self, now: Minute, news_for: [Group] = []) {
  claim @differs_only_in_portions(old self)
  claim @has_reconsidered(old self, now, news_for)
  claim if old @bag_was.is_empty() { @bag_was.is_empty() }

  crowd = @crowd(now)
  for done, group in Group.all {
    invariant @differs_only_in_portions(old self)
    invariant every at, shelf in old @shelves {
      if at >= done {
        identical(@shelves[at], shelf)
      } else {
        @has_fair_turns(at, shelf, crowd)
          and (@phase == :setting_up
            or is_justified(
              Shelf { ..@shelves[at], rate: shelf.rate },
              crowd,
              @shelves[at].rate,
              news_for.has(shelf.group),
            ))
      }
    }

    wanted = if done > 0 { @shelves[done - 1].next_turn() } else { @shelves[done].first_turn }
    (turn, rate) = if @phase == :setting_up {
      (wanted, fresh_rate(Shelf { ..@shelf(group), first_turn: wanted }, crowd))
    } else {
      is_settled = @is_settled(group, crowd)
      next_turn_and_rate(@shelf(group), crowd, wanted, news_for.has(group), is_settled)
    }

    @shelves[done].first_turn = turn
    @set_rate(group, rate)
  }

  @forget_restored()
}

fn Day.last_change(self, group: Group) -> RateChange? {
  @changes.last_where(change => change.group == group)
}

// A change stays news until this many households have been served at the new rate.
const news_households = 3

pub fn Day.recent_change(self, group: Group) -> RateChange? {
  change = try @last_change(group)
  if @visits.size - change.served < news_households { change } else { none }
}

fn Day.is_settled(self, group: Group, crowd: Crowd) -> Bool {
  served_since = @visits.size - (@last_change(group)?.served else 0)
  @visits.is_empty() or min(served_since, crowd.size()) >= steady_households
}

// A change is recorded only from a rate that someone was served at, once the group has been given
// out.
fn Day.set_rate(edit self, group: Group, to: Rate) {
  claim @differs_only_in_portions(old self)
  claim every at, shelf in old @shelves {
    identical(@shelves[at], if shelf.group == group { Shelf { ..shelf, rate: to } } else { shelf })
  }

  var from = @shelf(group).rate
  @shelves[Int(group)].rate = to

  served = @visits.size
  if @changes.find_where(change => change.group == group and change.served == served) is some(at) {
    from = @changes.remove(at).from
  }

  has_been_given = served > 0 and @shelf(group).foods.any(food => food.given > 0)
  if to != from and has_been_given { @changes.push(RateChange { group, from, to, served }) }
}
