// The steps by which a household joins the line, is corrected or called up, and goes.
part of day

// Puts a household at the end of the line. Before opening, nobody is at the table.
pub fn Day.arrive(edit self, people: People, diets: [Diet], now: Minute) {
  spec is_packing = old @phase == :open and old @line.size > 0
  claim succeeds == (old @phase != :closed)
  claim if fails { identical(self, old self) }
  claim if succeeds {
    minute = if @phase == :setting_up { 0 } else { now }
    arrival = Household { ticket: @last_ticket, people, diets, arrived: minute }
    @line.size == old @line.size + 1
      and identical(@line[@line.size - 1], arrival)
      and every place, home in old @line {
        identical(@line[place], home)
          or (is_packing and place == 0 and (old self).has_only_noted(@line[0]))
      }
  }

  claim if succeeds and not is_packing { @has_reconsidered(old self, now, no_news) }
  claim if is_packing { identical(@shelves, old @shelves) }

  // An arrival never changes the bag at the table without saying so.
  claim if succeeds
      and is_packing
      and packed(old @shelves, old @line) returns before
      and packed(@shelves, @line) returns after {
    records_changes(old @bag_was, before, after, @bag_was)
  }

  if @phase == :closed { fail Refusal.not_open }

  arrived = if @phase == :setting_up { 0 } else { now }
  has_bag = @phase == :open and @line.size > 0
  var line = copy @line
  line.push(Household { ticket: @last_ticket + 1, people, diets, arrived })
  if has_bag {
    before = packed(@shelves, @line)
    after = @hold_bag(edit line, before)
    record_changes(edit @bag_was, before, after)
  }

  @last_ticket += 1
  @line = line
  if not has_bag { @reconsider_portions(now) }
}

// Corrects a waiting household's size or restrictions.
pub fn Day.correct(edit self, ticket: Ticket, people: People, diets: [Diet], now: Minute) {
  claim succeeds == old @is_waiting(ticket)
  claim if fails { identical(self, old self) }
  claim if succeeds {
    @line.size == old @line.size and every at, home in old @line {
      if home.ticket == ticket {
        @line[at].differs_only_in_shown(Household { ..home, people, diets }, Group.all)
      } else {
        @line[at].differs_only_in_shown(home, Group.all)
      }
    }
  }

  claim if succeeds { @has_reconsidered(old self, now, no_news) }

  place = @place_of(ticket)
  @remember_bag(Group.all)
  @line[place].people = people
  @line[place].diets = diets
  @reconsider_portions(now)
}

// Brings a household to the table out of turn. The others stay in the order of their tickets.
pub fn Day.call(edit self, ticket: Ticket) {
  claim succeeds == old @is_waiting(ticket)
  claim @line.size == old @line.size and every home in old @line {
    any after in @line { after.differs_only_in_shown(home, Group.all) }
  }

  claim if succeeds { @line[0].ticket == ticket }

  if @place_of(ticket) > 0 {
    @remember_bag(Group.all)
    @end_notice_for(0)
  }

  @line.sort_by(home => if home.ticket == ticket { 0 } else { home.ticket })
}

pub fn Day.leave(edit self, ticket: Ticket, now: Minute) {
  claim succeeds == old @is_waiting(ticket)
  claim if fails { identical(self, old self) }
  claim every place, home in old @line {
    if succeeds and home.ticket == ticket {
      identical(@line, (old @line).without(place)) and identical(@gone, old @gone + [home])
    }
  }

  claim if succeeds { @has_reconsidered(old self, now, no_news) }

  place = @place_of(ticket)
  @gone.push(@line.remove(place))
  @end_notice_for(place)
  @reconsider_portions(now)
}

// Gives a household the bag that's suggested for it.
pub fn Day.serve(edit self, ticket: Ticket, now: Minute) {
  claim if succeeds { @has_reconsidered(old self, now, no_news) }
  claim succeeds == old @is_waiting(ticket)
  claim if fails { identical(self, old self) }
  claim every place, home in old @line {
    if succeeds and home.ticket == ticket {
      identical(@line, (old @line).without(place))
        and @visits.last() is some(visit)
        and identical(visit.household, home)
        and identical(@visits, old @visits + [visit])
    }
  }

  // Each shelf plans the bag against everyone who's left in line.
  claim if succeeds and @visits.last() is some(visit) {
    every at, shelf in old @shelves {
      gave_bag(shelf, @shelves[at], visit.household, @line)
        and counted_declines(shelf, @shelves[at], visit.household, @line)
    }
  }

  // Nothing leaves the shelves that the household with this ticket can't eat, or has declined.
  claim if succeeds and @visits.last() is some(visit) {
    visit.household.ticket == ticket
      and (old @line).has(visit.household)
      and every at, shelf in old @shelves {
        gave_only_accepted(shelf, @shelves[at], visit.household)
      }
  }

  place = @place_of(ticket)
  (household, others) = (copy @line[place], @others(place))
  basic_share = @stocked_shelves().sum(shelf => shelf.basic_share(household))

  var items = List<Count>()
  for at in 0..@shelves.size {
    invariant items.size == at and @shelves.size == old @shelves.size
    invariant every each, shelf in @shelves {
      shelf.foods.sum(food => food.given)
        == @visits.sum(visit => visit.items[each]) + if each < at { items[each] } else { 0 }
    }

    invariant every each, shelf in old @shelves {
      if each < at {
        gave_only_accepted(shelf, @shelves[each], household)
          and gave_bag(shelf, @shelves[each], household, others)
          and counted_declines(shelf, @shelves[each], household, others)
      } else {
        identical(shelf, @shelves[each])
      }
    }

    items.push(@shelves[at].hand_out(household, others))
  }

  @visits.push(Visit { household, items, basic_share })
  @line = others
  @end_notice_for(place)
  @reconsider_portions(now)
}

spec fn Day.is_waiting(self, ticket: Ticket) -> Bool {
  @phase == :open and @line.any(home => home.ticket == ticket)
}

fn Day.place_of(self, ticket: Ticket) -> Size {
  if @phase != :open { fail Refusal.not_open }
  @line.find_where(home => home.ticket == ticket) else fail Refusal.not_in_line
}
