// A chart of how much each household took, from the front of the line to the end.
import ../pantry
import ../rules/day { Visit }
import ../rules/food { Group }
import ../rules/totals { percent_of_basic, thirds }
import ./details { count_people }

pub view Fairness() {
  live visits = pantry.today.visits

  <section class="panel fairness">
    <header>
      <div>
        <h2>"From the front of the line to the end"</h2>
        <p class="muted">"What each household took, against a basic share for its size"</p>
      </div>
      if thirds(@visits) is some((front, middle, end)) {
        <dl>
          <div><dt>"Front"</dt><dd>"{front}%"</dd></div>
          <div><dt>"Middle"</dt><dd>"{middle}%"</dd></div>
          <div><dt>"End"</dt><dd>"{end}%"</dd></div>
        </dl>
      }
    </header>
    if @visits.is_empty() {
      <p class="muted">"Each household gets a bar here once it has been served."</p>
    } else {
      <Chart visits={@visits}/>
      <Legend/>
      <Households visits={@visits}/>
    }
  </section>
}

view Chart(visits: [Visit]) {
  // The percentage at the top of the chart, which leaves room above the basic share's line.
  live top = max(125, visits.map(visit => percent_of_basic([visit])).max() else 0)

  <div
    class="chart"
    class.crowded={visits.size > 100}
    role="img"
    aria-label="A bar for each of the {visits.size} households served"
  >
    for visit in visits key visit.household.ticket { <Column visit={visit} top={@top}/> }
    <div class="basic" style.bottom="{100 * 100 / @top}%"></div>
  </div>
}

fn describe(visit: Visit) -> Text {
  who = "#{visit.household.ticket}, {count_people(visit.household.people)}"
  "{who}: {visit.items.sum().with_noun("item", "items")}, {percent_of_basic([visit])}%"
}

// A keyboard can't reach the bars' tips, so the same figures are listed here.
view Households(visits: [Visit]) {
  <details class="households screen-only">
    <summary>"List each household"</summary>
    <ol>
      for visit in visits key visit.household.ticket { <li>{describe(visit)}</li> }
    </ol>
  </details>
}

view Column(visit: Visit, top: Int) {
  live percent = percent_of_basic([visit])

  <div class="column" style.height="{100 * @percent / top}%" data-tip={describe(visit)}>
    for group in Group.all {
      <span data-group={group.name} style.flex-grow={visit.items[Int(group)]}></span>
    }
  </div>
}

view Legend() {
  <ul class="legend">
    for shelf in pantry.today.stocked_shelves() {
      <li data-group={shelf.group.name}>{shelf.group.label}</li>
    }
    <li class="dashes">"Basic share"</li>
  </ul>
}
