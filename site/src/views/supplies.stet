// How each food group is holding up, and the warnings of shortages.
import icons { Icon }
import ../pantry
import ../rules/supply { DietGap, Supply, supplies }

pub view Supplies() {
  <section class="panel supplies">
    <header>
      <h2>"Will it last?"</h2>
      <p class="muted">"What's left, against a basic share for everyone"</p>
    </header>
    for each in supplies(pantry.today, pantry.crowd) {
      <SupplyRow title={each.group.label} supply={each}/>
    }
  </section>
}

pub view SupplyRow(title: Str, supply: Supply) {
  <div class="supply" data-group={supply.group.name}>
    <div class="heading">
      <h3>{title}</h3>
      <span class="figures">
        "{supply.left.with_commas()} left · {supply.needed.with_commas()} needed"
      </span>
      <span class="state" data-status={supply.status.name}>{supply.status.label}</span>
    </div>
    <Gauge left={supply.left} needed={supply.needed}/>
    if supply.runs_out_after is some(households) {
      <p class="caution">
        <Icon name={icons.triangle_alert}/>
        {shortage_warning(supply, households, pantry.crowd.size())}
      </p>
    }
    if supply.status == :stretched and supply.runs_out_after is none {
      <p class="steady">"The portion will go back up once there's some to spare."</p>
    }
    for gap in supply.gaps key gap.restrictions {
      <p class="caution for-diet"><Icon name={icons.triangle_alert}/>{gap_warning(gap)}</p>
    }
  </div>
}

view Gauge(left: Int, needed: Int) {
  live whole = max(1, max(left, needed))

  <div class="gauge" class.short={needed > left} aria-hidden="true">
    <span class="fill" style.width="{100 * left / @whole}%"></span>
    <span class="mark" style.left="{100 * needed / @whole}%"></span>
  </div>
}

fn shortage_warning(supply: Supply, covered: Int, households: Int) -> Text {
  missing = (supply.needed - supply.left).with_commas()
  if supply.left == 0 { return "{missing} short." }
  "{missing} short. The basic share would reach {covered} of the next {households.with_noun("household", "households")}."
}

fn gap_warning(gap: DietGap) -> Text {
  names =
    gap.restrictions.map(diets => diets.map(diet => Text(diet.label)).join(" + ")).join(" or ")
  "{names}: {gap.suitable} suitable, and {gap.needed} needed."
}
