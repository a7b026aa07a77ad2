// What the page is for, and the way into and out of the practice day.
import icons { Icon }
import ../pantry
import ../rules/day { Day }
import ../rules/forecast { Crowd }

// The same 24 items, shared among eight households in two ways.
const first_come = [4, 4, 4, 4, 4, 4, 0, 0]
const evened_out = [3, 3, 3, 3, 3, 3, 3, 3]
const groceries: List<Text> = ["🍞", "🥕", "🍎", "🥛"]

pub view Welcome() {
  <section class="welcome">
    <div class="words">
      <h2>"Enough for the end of the line."</h2>
      <p>
        "Enter what came on the truck, and tap in households as they arrive. You'll see what to put in "
        "each bag, so that the last one does about as well as the first."
      </p>
      <div class="try">
        <button on.click={pantry.start_practice()}>
          <Icon name={icons.play}/>"Try a practice day"
        </button>
        <span>"or set up today's truck below."</span>
      </div>
    </div>
    <div class="pictures">
      <Bags caption="First come, first served" counts={first_come}/>
      <Bags caption="The same truck, evened out" counts={evened_out}/>
    </div>
  </section>
}

view Bags(caption: Str, counts: [Int]) {
  <figure>
    <div
      class="bags"
      role="img"
      aria-label="Bags of {counts.map(count => "{count}").join(", ")} items"
    >
      for place, count in counts key place {
        <div class="bag" class.bare={count == 0}>
          for item in 0..count { <span>{groceries[(item + place) % groceries.size]}</span> }
          <b>"{count}"</b>
        </div>
      }
    </div>
    <figcaption>{caption}</figcaption>
  </figure>
}

fn practice_hint(day: Day, crowd: Crowd) -> Str {
  if day.phase == :closed {
    return "That's all there is to it. Nothing here touches your real day."
  }

  if crowd.size() == 0 {
    return "Everyone has been served, so have a look at the Totals."
  }

  "Serve a few households, then skip ahead to see the portions adjust."
}

pub view PracticeBar() {
  <aside class="practice screen-only" aria-label="Practice">
    <p><b>"Practice day. "</b>{practice_hint(pantry.today, pantry.crowd)}</p>
    if pantry.today.phase == :open {
      <button class="small" on.click={pantry.skip_ahead()}>
        <Icon name={icons.fast_forward}/>"Skip {pantry.skipped_minutes} minutes"
      </button>
    }
    <button class="small ghost" on.click={pantry.end_practice()}>"End practice"</button>
  </aside>
}
