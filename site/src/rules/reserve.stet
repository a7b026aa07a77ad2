// Sets real items aside for the households in line. Counting them isn't enough: ten loaves are no
// use to a household that can't eat gluten, so it's the rice that has to be kept for that one.
import ./bag_record { Offer }
import ./food { Count, Food }
import ./household { Household }
import ./keeping { Keeping }

part proofs/reserve

// A household is known here by its place in `line`, and a food by its place in `foods`.
pub type Reserve {
  pub readonly foods: List<Food>,
  pub readonly line: List<Household>,
  // For each household, how many of each food are set aside for it.
  pub readonly held: List<List<Count>>,
  // How many of each food are set aside for nobody.
  pub readonly free: List<Count>,
}
  claim @held.size == @line.size and @free.size == @foods.size
  claim every row in @held { row.size == @foods.size }
  // No item is promised twice.
  claim every food in 0..@foods.size {
    @free[food] + @held.sum(row => row[food]) == @foods[food].left
  }
  claim @free.sum() + @held.sum(row => row.sum()) == @foods.sum(food => food.left)
  // Nobody is promised what they can't eat, have declined or have handed back.
  claim every place in 0..@line.size {
    every food in 0..@foods.size {
      @line[place].takes(@foods[food], @held[place][food]) == @held[place][food]
    }
  }

// However the foods were divided, this household couldn't have more than `most` items without
// someone else in line losing one.
pub spec fn Reserve.can_spare_at_most(self, place: Size, household: Household, most: Int) -> Bool {
  every rival: Reserve {
    if rival.does_as_well_as(self, place) {
      rival.within_reach(place, household, @foods.size) <= most
    }
  }
}

// It divides the same foods among the same line, and has as many items for everyone but `place`.
pub spec fn Reserve.does_as_well_as(self, other: Reserve, place: Size) -> Bool {
  identical(@foods, other.foods)
    and identical(@line, other.line)
    and place < @line.size
    and every each in 0..@line.size { each == place or @held[each].sum() >= other.held[each].sum() }
}

// How many items the household would take, of the foods before `end`, if it were offered all that
// isn't set aside for someone else.
pub spec fn Reserve.within_reach(self, place: Size, household: Household, end: Size) -> Int {
  require place < @line.size and end <= @foods.size

  if end == 0 { return 0 }
  food = @foods[end - 1]
  there = @held[place][end - 1] + @free[end - 1]
  taken = if household.bag.limits.get(food.id) is some(kept) { min(kept, there) } else { there }
  @within_reach(place, household, end - 1) + if household.accepts(food) { taken } else { 0 }
}

// The bag is all marked food, or else has as much of that as a household could get by declining all
// the rest.
pub spec fn Reserve.puts_marked_first(self, place: Size, household: Household) -> Bool {
  require place < @line.size

  marked = marked_in(@held[place], @foods, @foods.size)
  marked == @held[place].sum() or @can_spare_marked(place, household, marked)
}

pub spec fn Reserve.can_spare_marked(self, place: Size, household: Household, most: Int) -> Bool {
  every choosy: Household {
    if choosy.takes_only_marked(household, @foods) { @can_spare_at_most(place, choosy, most) }
  }
}

// The bag's items of the foods before `end` that are marked.
pub spec fn marked_in(bag: [Count], foods: [Food], end: Size) -> Int {
  require end <= bag.size and end <= foods.size
  claim 0 <= result <= bag[..end].sum()

  if end == 0 { return 0 }
  marked_in(bag, foods, end - 1) + if foods[end - 1].is_marked { bag[end - 1] } else { 0 }
}

// Sets aside as much of each household's share as the foods allow.
pub fn set_aside(foods: [Food], line: [Household], shares: [Count]) -> Reserve {
  require shares.size == line.size
  claim identical(result.foods, foods) and identical(result.line, line)
  claim every place in 0..line.size { result.held[place].sum() <= shares[place] }

  var reserve = Reserve {
    foods,
    line,
    held: List.filled(line.size, List<Count>.filled(foods.size, 0)),
    free: foods.map(food => food.left),
  }

  reserve.fill(shares)
  reserve
}

// Goes round the line an item at a time, so if some have to go short, they all get a first item
// before any gets a second. Marks play no part here, so they can't change how much anyone has.
pub fn Reserve.fill(edit self, shares: [Count]) {
  require shares.size == @line.size
  claim identical(@foods, old @foods) and identical(@line, old @line)
  claim every place, row in old @held {
    row.sum() <= @held[place].sum() <= max(row.sum(), shares[place])
  }

  claim @free.sum() <= old @free.sum()

  for round in 0..(shares.max() else 0) {
    for place, share in shares {
      // With every item taken, each search would go through the whole line for nothing.
      if @free.all(count => count == 0) { return }

      // A household that went short in an earlier round would go short in this one too.
      if round < share and @held[place].sum() == round { _ = @add_item(place, is_for_bag: false) }
    }
  }
}

// Takes the same line again, now with its declines. Each household gives up what it has declined,
// and its substitutes come from what's over, so they cost no other household an item.
pub fn Reserve.heed_declines(edit self, line: [Household], shares: [Count]) {
  require line.size == @line.size and shares.size == line.size
  claim identical(@foods, old @foods) and identical(@line, line)
  claim every place, row in old @held {
    @held[place].sum() <= max(row.sum(), shares[place])
      and (@held[place].sum() >= row.sum() or not identical(line[place], (old @line)[place]))
  }

  spare = @free.sum()
  for place, household in line {
    for food in 0..@foods.size {
      count = @held[place][food]
      @release(place, food, count - household.takes(@foods[food], count))
    }
  }

  @line = line
  if @free.sum() > spare { @fill(shares) }
}

// Chooses one household's items afresh, up to `count` of them. No other household loses an item,
// though one may be moved to another food that it would take.
pub fn Reserve.pack(edit self, place: Size, count: Count) {
  require place < @line.size
  claim identical(@foods, old @foods) and identical(@line, old @line)
  claim @held[place].sum() <= count
  claim @puts_marked_first(place, @line[place])
  claim @held[place].sum() == count or @can_spare_at_most(place, @line[place], @held[place].sum())
  claim every other in 0..@line.size {
    other == place or @held[other].sum() == old @held[other].sum()
  }

  @release_all(place)
  for packed in 0..count {
    invariant @held[place].sum() == packed

    if not @add_item(place, is_for_bag: true) { return }
  }
}

// The bag has only what the household will take, and passes over only what it handed back.
pub spec fn heeds(household: Household, foods: [Food], bag: [Count], passed_over: [Count]) -> Bool {
  bag.size == foods.size and passed_over.size == foods.size and every at, food in foods {
    household.takes(food, bag[at]) == bag[at] and passed_over[at] <= household.handed_back(food)
  }
}

// The household that's on record at this place would take whatever this one would.
pub spec fn Reserve.is_no_fussier(self, place: Size, household: Household) -> Bool {
  place < @line.size and @line[place].bag.limits.is_empty() and every food in @foods {
    if household.accepts(food) { @line[place].accepts(food) }
  }
}

// Chooses `count` items again, for a household that has since turned some down. What it has handed
// back counts among them, up to `most_passed` items, so that it isn't made up, but holds no stock.
// The result is how many of each food that is.
pub fn Reserve.repack(
  edit self,
  place: Size,
  household: Household,
  count: Count,
  most_passed: Count,
  keeping: Keeping,
) -> List<Count> {
  require place < @line.size
  proved require @is_no_fussier(place, household)

  claim identical(@foods, old @foods) and identical(@line, old @line)
  claim @held[place].sum() + result.sum() <= count and result.sum() <= most_passed
  claim @held[place].sum() + result.sum() == count
    or @can_spare_at_most(place, household, @held[place].sum())
  claim every other in 0..@line.size {
    other == place or @held[other].sum() == old @held[other].sum()
  }

  claim heeds(household, @foods, @held[place], result)
  claim if keeping.is_blank(@foods) { @puts_marked_first(place, household) }

  var handed_back = List<Count>.filled(@foods.size, 0)
  @release_all(place)
  for packed in 0..count {
    invariant @held[place].sum() + handed_back.sum() == packed and handed_back.sum() <= most_passed

    may_pass = handed_back.sum() < most_passed
    if not @repack_item(place, household, edit handed_back, may_pass, keeping) { break }
  }

  handed_back
}

// Adds one item to a bag, or passes over one that was handed back. What the household was last
// offered comes first, so that a bag that it has begun to go through isn't rearranged.
fn Reserve.repack_item(
  edit self,
  place: Size,
  household: Household,
  edit handed_back: List<Count>,
  may_pass: Bool,
  keeping: Keeping,
) -> Bool {
  require place < @line.size and handed_back.size == @foods.size
  proved require @is_no_fussier(place, household)

  proved require heeds(household, @foods, @held[place], handed_back)
  claim identical(@foods, old @foods) and identical(@line, old @line)
  claim every other in 0..@line.size {
    other == place or @held[other].sum() == old @held[other].sum()
  }

  claim heeds(household, @foods, @held[place], handed_back)
  claim @held[place].sum() + handed_back.sum()
    == old @held[place].sum() + old handed_back.sum() + if result { 1 } else { 0 }
  claim handed_back.sum() <= old handed_back.sum() + if may_pass { 1 } else { 0 }
  claim result or @can_spare_at_most(place, household, @held[place].sum())
  claim if keeping.is_blank(@foods) and old @puts_marked_first(place, household) {
    @puts_marked_first(place, household)
  }

  offered = List<Count>.filled_by(@foods.size, food => @held[place][food] + handed_back[food])
  choices = @preferences(offered, is_for_bag: true).sorted_by(food => {
    keeping.rank(@foods[food], Offer { kept: @held[place][food], offered: offered[food] })
  })

  var tried = Set<Size>()
  prove every food in 0..@foods.size { choices.has(food) }
  prove if keeping.is_blank(@foods) { lists_marked_first(choices, @foods) }
  for done, food in choices {
    invariant identical(self, old self) and identical(handed_back, old handed_back)
    invariant @is_dead_end(place, tried)
    invariant every each in choices[..done] {
      tried.has(each) or not household.wants_more(@foods[each], @held[place][each])
    }

    spec so_far = tried
    if household.wants_more(@foods[food], @held[place][food])
        and @free_up(food, place, edit tried) {
      @hold(place, food)
      proof if keeping.is_blank(@foods) {
        marked_stay_first(old self, self, place, household, choices, done, so_far)
      }

      return true
    }

    if may_pass and handed_back[food] < household.handed_back(@foods[food]) {
      handed_back[food] += 1
      return true
    }
  }

  proof a_dead_end_is_final(self, place, household, tried)
  false
}

// Gives a household an item of `food`, in place of one of `given_up` if there is one. Nothing
// changes if that would cost another household an item.
pub fn Reserve.exchange(edit self, place: Size, given_up: Size?, food: Size) -> Bool {
  require place < @line.size and food < @foods.size
  claim identical(@foods, old @foods) and identical(@line, old @line)
  claim every each, count in old @held[place] {
    @held[place][each] <= count + if each == food { 1 } else { 0 }
  }

  var tried = Set<Size>()
  if given_up is some(other) { @release(place, other, 1) }
  if @has_room(place, food) and @free_up(food, place, edit tried) {
    @hold(place, food)
    return true
  }

  if given_up is some(other) { @hold(place, other) }
  false
}

// Sets one more item aside for a household, if that can be done at nobody else's expense.
fn Reserve.add_item(edit self, place: Size, is_for_bag: Bool) -> Bool {
  require place < @line.size
  claim identical(@foods, old @foods) and identical(@line, old @line)
  claim @held[place].sum() == old @held[place].sum() + if result { 1 } else { 0 }
  claim @free.sum() <= old @free.sum()
  claim result or @can_spare_at_most(place, @line[place], @held[place].sum())
  claim if is_for_bag and old @puts_marked_first(place, @line[place]) {
    @puts_marked_first(place, @line[place])
  }

  claim every other in 0..@line.size {
    other == place or @held[other].sum() == old @held[other].sum()
  }

  var tried = Set<Size>()
  choices = @preferences(@held[place], is_for_bag)
  for done, food in choices {
    invariant identical(self, old self) and @is_dead_end(place, tried)
    invariant every each in choices[..done] { tried.has(each) or not @has_room(place, each) }

    spec so_far = tried
    if @has_room(place, food) and @free_up(food, place, edit tried) {
      @hold(place, food)
      proof if is_for_bag {
        marked_stay_first(old self, self, place, @line[place], choices, done, so_far)
      }

      return true
    }
  }

  proof a_dead_end_is_final(self, place, @line[place], tried)
  false
}

// Makes an item of `food` free, if need be by moving a household to another food, which may in turn
// have to be freed. This is the search for an augmenting path in a bipartite matching.
fn Reserve.free_up(edit self, food: Size, asker: Size, edit tried: Set<Size>) -> Bool {
  require food < @foods.size
  claim identical(@foods, old @foods) and identical(@line, old @line)
  claim if result { @free[food] > 0 }
  claim @free.sum() == old @free.sum()
  claim if asker < @line.size { identical(@held[asker], old @held[asker]) }
  claim every place in 0..@line.size { @held[place].sum() == old @held[place].sum() }
  claim if not result { identical(self, old self) and tried.has(food) }
  claim if not result { @found_nothing(asker, old tried, tried) }

  // Nobody is moved to a food that's being freed, so whoever had room for it still has.
  claim if result { old @free[food] > 0 or not (old tried).has(food) }
  claim every each in 0..@foods.size {
    if each == food or ((old tried).has(each) and old @free[each] == 0) {
      every place in 0..@line.size { @held[place][each] <= old @held[place][each] }
    }
  }

  if @free[food] > 0 { return true }
  if tried.has(food) { return false }
  tried.add(food)

  spec begun = tried
  for holder in 0..@line.size {
    invariant identical(self, old self) and @found_nothing(asker, begun, tried)
    invariant every each in 0..holder {
      each == asker or @held[each][food] == 0 or @has_tried_all(each, tried)
    }

    if holder == asker { continue }
    spec so_far = tried
    for other in 0..@foods.size {
      invariant identical(self, old self) and @found_nothing(asker, so_far, tried)
      invariant every each in 0..other {
        @held[holder][food] == 0 or tried.has(each) or not @has_room(holder, each)
      }

      if @held[holder][food] == 0 or not @has_room(holder, other) { continue }
      if @free_up(other, asker, edit tried) {
        @hold(holder, other)
        @release(holder, food, 1)
        return true
      }
    }
  }

  false
}

// Whether everyone could have as many items as now, and leave one of this food over.
pub fn Reserve.has_spare(self, food_id: Int) -> Bool {
  food = @foods.find_where(each => each.id == food_id) else return false
  var moved = copy self, tried = Set<Size>()
  nobody = @line.size
  moved.free_up(food, nobody, edit tried)
}

// Whether one more item of any food in stock would help a household that has less than its share.
pub fn Reserve.is_short_of_everything(self, shares: [Count]) -> Bool {
  require shares.size == @line.size

  if @free.any(count => count > 0) { return false }

  var searched = copy self, tried = Set<Size>()
  for place, share in shares {
    if @held[place].sum() >= share { continue }
    for food in 0..@foods.size {
      if @has_room(place, food) { _ = searched.free_up(food, place, edit tried) }
    }
  }

  tried.count(food => @foods[food].left > 0) == @foods.count(food => food.left > 0)
}

// Whether the household would take one more of this food than it holds.
fn Reserve.has_room(self, place: Size, food: Size) -> Bool {
  require place < @line.size and food < @foods.size

  @line[place].wants_more(@foods[food], @held[place][food])
}

fn Reserve.hold(edit self, place: Size, food: Size) {
  require place < @line.size and food < @foods.size
  proved require @free[food] > 0 and @has_room(place, food)

  @free[food] -= 1
  @held[place][food] += 1
}

fn Reserve.release(edit self, place: Size, food: Size, count: Count) {
  require place < @line.size and food < @foods.size and count <= @held[place][food]

  @held[place][food] -= count
  @free[food] += count
}

fn Reserve.release_all(edit self, place: Size) {
  require place < @line.size
  claim identical(@foods, old @foods) and identical(@line, old @line)
  claim every other in 0..@line.size {
    other == place or @held[other].sum() == old @held[other].sum()
  }

  claim @held[place].sum() == 0 and every count in @held[place] { count == 0 }

  for food in 0..@foods.size {
    invariant @held[place][..food].sum() == 0

    @release(place, food, @held[place][food])
  }
}

// A second item of the same food counts as this many thousandths less plentiful, for variety.
const repeat_penalty = 100

// The foods, starting with the one that has the largest part of its delivery left. Taking from that
// one makes them all run down together, so the end of the line has the same choice as the front.
// For a bag, the marked foods come before all the others.
fn Reserve.preferences(self, taken: [Count], is_for_bag: Bool) -> List<Size> {
  claim every food in result { food < @foods.size }
  claim every food in 0..@foods.size { result.has(food) }
  claim if is_for_bag { lists_marked_first(result, @foods) }

  List<Size>
    .filled_by(@foods.size, food => food)
    .sorted_by(
      food => (is_for_bag and not @foods[food].is_marked, -plenty(@foods[food], taken[food]))
    )
}

// Measuring from the middle of the next item spreads a scarce food evenly along the line.
fn plenty(food: Food, taken: Count) -> Int {
  delivered = max(1, food.left + food.given)
  (1000 * (food.left - taken) - 500) / delivered - repeat_penalty * taken
}
