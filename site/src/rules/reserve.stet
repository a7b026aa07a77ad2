// Sets real items aside for the households in line. Counting them isn't enough: ten loaves are no
// use to a household that can't eat gluten, so it's the rice that has to be kept for that one.
import ./food { Count, Food }
import ./household { Household }

// A household is known here by its place in `line`, and a food by its place in `foods`.
pub type Reserve {
  pub readonly foods: List<Food>,
  pub readonly line: List<Household>,
  // For each household, how many of each food are set aside for it.
  pub readonly held: List<List<Count>>,
  // How many of each food are set aside for nobody.
  pub readonly free: List<Count>,
}
  claim @held.size == @line.size and @free.size == @foods.size
  claim every row in @held { row.size == @foods.size }
  // No item is promised twice.
  claim every food in 0..@foods.size {
    @free[food] + @held.sum(row => row[food]) == @foods[food].left
  }
  claim @free.sum() + @held.sum(row => row.sum()) == @foods.sum(food => food.left)
  // Nobody is promised what they can't eat or have declined.
  claim every place in 0..@line.size {
    every food in 0..@foods.size {
      @held[place][food] == 0 or @line[place].accepts(@foods[food])
    }
  }

// Sets aside as much of each household's share as the foods allow. It goes round the line an item
// at a time, so if some have to go short, they all get a first item before any gets a second.
pub fn set_aside(foods: [Food], line: [Household], shares: [Count]) -> Reserve {
  require shares.size == line.size
  claim identical(result.foods, foods) and identical(result.line, line)
  claim every place in 0..line.size { result.held[place].sum() <= shares[place] }

  var reserve = Reserve {
    foods,
    line,
    held: List.filled(line.size, List<Count>.filled(foods.size, 0)),
    free: foods.map(food => food.left),
  }

  for round in 0..(shares.max() else 0) {
    for place, share in shares {
      // A household that went short in an earlier round would go short in this one too.
      if round < share and reserve.held[place].sum() == round { reserve.add_item(place) }
    }
  }

  reserve
}

// Chooses one household's items afresh, up to `count` of them. No other household loses an item,
// though one may be moved to another food that it accepts.
pub fn Reserve.pack(edit self, place: Size, count: Count) {
  require place < @line.size
  claim identical(@foods, old @foods) and identical(@line, old @line)
  claim @held[place].sum() <= count
  claim every other in 0..@line.size {
    other == place or @held[other].sum() == old @held[other].sum()
  }

  @release_all(place)
  for packed in 0..count {
    invariant @held[place].sum() <= packed

    @add_item(place)
  }
}

// The bag has only what the household will take, and passes over only what it handed back.
pub spec fn heeds(household: Household, foods: [Food], bag: [Count], passed_over: [Count]) -> Bool {
  bag.size == foods.size and passed_over.size == foods.size and every at, food in foods {
    household.takes(food, bag[at]) == bag[at] and passed_over[at] <= household.handed_back(food)
  }
}

// Chooses `count` items again, for a household that has since turned some down. What it has handed
// back counts among them, so that it isn't made up, but holds no stock. The result is how many of
// each food that is.
pub fn Reserve.repack(edit self, place: Size, household: Household, count: Count) -> List<Count> {
  require place < @line.size
  claim identical(@foods, old @foods) and identical(@line, old @line)
  claim @held[place].sum() + result.sum() <= count
  claim every other in 0..@line.size {
    other == place or @held[other].sum() == old @held[other].sum()
  }

  claim heeds(household, @foods, @held[place], result)

  var handed_back = List<Count>.filled(@foods.size, 0)
  @release_all(place)
  for packed in 0..count {
    invariant @held[place].sum() + handed_back.sum() <= packed

    @repack_item(place, household, edit handed_back)
  }

  handed_back
}

// Adds one item to a bag, or passes over one that was handed back. What the household was last
// offered comes first, so that a bag that it has begun to go through isn't rearranged.
fn Reserve.repack_item(
  edit self,
  place: Size,
  household: Household,
  edit handed_back: List<Count>,
) {
  require place < @line.size and handed_back.size == @foods.size
  proved require heeds(household, @foods, @held[place], handed_back)
  claim identical(@foods, old @foods) and identical(@line, old @line)
  claim every other in 0..@line.size {
    other == place or @held[other].sum() == old @held[other].sum()
  }

  claim heeds(household, @foods, @held[place], handed_back)
  claim @held[place].sum() + handed_back.sum() <= old @held[place].sum() + old handed_back.sum() + 1

  offered = List<Count>.filled_by(@foods.size, food => @held[place][food] + handed_back[food])
  choices = @preferences(offered).sorted_by(food => {
    household.offers.get(@foods[food].id) is some(last) and offered[food] >= last
  })

  var tried = Set<Size>()
  for food in choices {
    invariant identical(@held[place], old @held[place]) and identical(handed_back, old handed_back)

    wants_more = household.wants_more(@foods[food], @held[place][food])
    if wants_more and @line[place].accepts(@foods[food]) and @free_up(food, place, edit tried) {
      return @hold(place, food)
    }

    if handed_back[food] < household.handed_back(@foods[food]) {
      handed_back[food] += 1
      return
    }
  }
}

// Sets one more item aside for a household, if that can be done at nobody else's expense.
fn Reserve.add_item(edit self, place: Size) {
  require place < @line.size
  claim identical(@foods, old @foods) and identical(@line, old @line)
  claim old @held[place].sum() <= @held[place].sum() <= old @held[place].sum() + 1
  claim every other in 0..@line.size {
    other == place or @held[other].sum() == old @held[other].sum()
  }

  var tried = Set<Size>()
  for food in @preferences(@held[place]) {
    invariant @held[place].sum() == old @held[place].sum()

    if @line[place].accepts(@foods[food]) and @free_up(food, place, edit tried) {
      return @hold(place, food)
    }
  }
}

// Makes an item of `food` free, if need be by moving a household to another food, which may in turn
// have to be freed. This is the search for an augmenting path in a bipartite matching.
fn Reserve.free_up(edit self, food: Size, asker: Size, edit tried: Set<Size>) -> Bool {
  require food < @foods.size
  claim identical(@foods, old @foods) and identical(@line, old @line)
  claim if result { @free[food] > 0 }
  claim if asker < @line.size { identical(@held[asker], old @held[asker]) }
  claim every place in 0..@line.size { @held[place].sum() == old @held[place].sum() }

  if @free[food] > 0 { return true }
  if tried.has(food) { return false }
  tried.add(food)

  for holder in 0..@line.size {
    if holder == asker { continue }
    for other in 0..@foods.size {
      if @held[holder][food] == 0 or not @line[holder].accepts(@foods[other]) { continue }
      if @free_up(other, asker, edit tried) {
        @hold(holder, other)
        @release(holder, food, 1)
        return true
      }
    }
  }

  false
}

fn Reserve.hold(edit self, place: Size, food: Size) {
  require place < @line.size and food < @foods.size
  proved require @free[food] > 0 and @line[place].accepts(@foods[food])

  @free[food] -= 1
  @held[place][food] += 1
}

fn Reserve.release(edit self, place: Size, food: Size, count: Count) {
  require place < @line.size and food < @foods.size and count <= @held[place][food]

  @held[place][food] -= count
  @free[food] += count
}

fn Reserve.release_all(edit self, place: Size) {
  require place < @line.size
  claim identical(@foods, old @foods) and identical(@line, old @line)
  claim every other in 0..@line.size {
    other == place or @held[other].sum() == old @held[other].sum()
  }

  claim @held[place].sum() == 0 and every count in @held[place] { count == 0 }

  for food in 0..@foods.size {
    invariant @held[place][..food].sum() == 0
    invariant every earlier in 0..food { @held[place][earlier] == 0 }

    @release(place, food, @held[place][food])
  }
}

// A second item of the same food counts as this many thousandths less plentiful, for variety.
const repeat_penalty = 100

// The foods, starting with the one that has the largest part of its delivery left. Taking from that
// one makes them all run down together, so the end of the line has the same choice as the front.
fn Reserve.preferences(self, taken: [Count]) -> List<Size> {
  claim every food in result { food < @foods.size }

  List<Size>
    .filled_by(@foods.size, food => food)
    .sorted_by(food => -plenty(@foods[food], taken[food]))
}

// Measuring from the middle of the next item spreads a scarce food evenly along the line.
fn plenty(food: Food, taken: Count) -> Int {
  delivered = max(1, food.left + food.given)
  (1000 * (food.left - taken) - 500) / delivered - repeat_penalty * taken
}
