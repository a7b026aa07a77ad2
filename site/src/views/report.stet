// The totals for people served and food given out, during the day and after it closes.
import locale
import extra/data_table
import ../pantry
import ../rules/totals { food_totals }
import ./closing { ClosingButtons }
import ./fairness { Fairness }

pub view ReportScreen() {
  <div class="report">
    <header>
      <hgroup>
        <h2>
          if pantry.today.phase == :closed { "The day's totals" } else { "Totals so far" }
        </h2>
        if pantry.opened_on is some(date) {
          <p>
            {locale.date(date)} if pantry.is_practice { " (practice)" }
            if pantry.today.site is some(site) { " · {site.name}" }
          </p>
        }
      </hgroup>
      <ClosingButtons/>
    </header>
    <Figures/>
    <Fairness/>
    <FoodTable/>
    <Changes/>
  </div>
}

view Figures() {
  live sums = totals.totals(pantry.today)

  <dl class="figures">
    <Figure label="People served" count={@sums.people}/>
    <Figure label="Households served" count={@sums.households}/>
    <Figure label="Items given out" count={@sums.given}/>
    <Figure label="Items left" count={@sums.left}/>
    <Figure label="Households not served" count={@sums.unserved}/>
  </dl>
}

view Figure(label: Str, count: Int) {
  <div class="panel"><dt>{label}</dt><dd class.long={count > 9_999}>{count.with_commas()}</dd></div>
}

// The foods are all on one page, since an unpaged table has set widths and scrolls sideways.
view FoodTable() {
  var query = data_table.Query { page_size: 0xffff_ffff }

  live columns = [
    data_table.column("name", "Food", cell_class: "wrap"),
    data_table.column("group", "Group"),
    data_table.column("given", "Given out"),
    data_table.column("declined", "Declined"),
    data_table.column("left", "Left"),
  ]
  live table = data_table.table(
    food_totals(pantry.today),
    food => "{food.id}",
    @columns,
    @query,
    on.query: @query = value,
  )

  <section class="panel foods">
    <h2>"Food"</h2>
    <data_table.Table
      table={@table}
      label="Food given out"
      empty="No food is listed."
      cards={false}
    />
    <p class="muted">"Declined items went back into stock, and may have gone to someone else."</p>
  </section>
}

view Changes() {
  <section class="panel changes">
    <h2>"Portion changes"</h2>
    if pantry.today.changes.is_empty() { <p class="muted">"No portion has had to change."</p> }
    <ol>
      for i, change in pantry.today.changes key i {
        <li data-group={change.group.name}>
          <span>
            <b>{change.group.label}</b>
            " {if change.to.is_above(change.from) { "raised" } else { "lowered" }} to {change.to.label}"
          </span>
          <small>"after {change.served.with_noun("household", "households")}"</small>
        </li>
      }
    </ol>
  </section>
}
