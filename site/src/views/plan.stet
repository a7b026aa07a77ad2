// What the volunteers expect of the day, and the button that starts it.
import ../pantry
import ../rules/forecast { Outlook }
import ../steps
import ./site_field { SiteField }
import ./top_bar { show_screen }

pub view PlanCard() {
  live outlook = pantry.today.outlook
  live signed_in = pantry.today.line.size

  <section class="panel">
    <h2>"Today"</h2>
    if not pantry.is_practice { <SiteField/> }
    <div class="fields">
      <label>
        "Households expected"
        <input
          inputmode="numeric"
          value={@outlook.households}
          on.change={steps.set_outlook(Outlook { ..@outlook, households: value })}
        />
      </label>
      <label>
        "Minutes open"
        <input
          inputmode="numeric"
          value={@outlook.minutes}
          on.change={steps.set_outlook(Outlook { ..@outlook, minutes: value })}
        />
      </label>
    </div>
    <p class="muted">
      if pantry.today.site is some(site) and site.days.size > 0 {
        "A rough guess will do. As people arrive, the forecast goes by this site's pattern."
      } else {
        "A rough guess will do. As people arrive, the forecast follows the real pace."
      }
    </p>
    if pantry.today.phase == :setting_up {
      <button on.click={show_screen(:counter)}>
        "Sign in early" if @signed_in > 0 { " · {@signed_in} in line" }
      </button>
      <OpenButton/>
    }
  </section>
}

pub view OpenButton() {
  live has_food = pantry.today.shelves.any(shelf => shelf.left() > 0)

  <button class="primary" disabled={not @has_food} on.click={pantry.open_line()}>
    "Open the line"
  </button>
  if not @has_food {
    <p class="muted">"First, tap the foods that came on the truck, under Stock."</p>
  }
}
