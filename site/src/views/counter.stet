// The screen that a volunteer works from while households are signing in and being served.
import locale
import ../pantry
import ../rules/forecast { Outlook }
import ../steps
import ./supplies { Supplies }
import ./line { ArrivalPad, WaitingList }
import ./at_table { AtTable }

pub view CounterScreen() {
  <div class="counter">
    <Progress/>
    <div class="door"><ArrivalPad/><WaitingList/></div>
    <AtTable/>
    <Supplies/>
  </div>
}

// How far through the day's households the counter has got.
view Progress() {
  live (served, waiting, to_come) =
    (pantry.today.visits.size, pantry.crowd.waiting.size, pantry.crowd.to_come)
  live outlook = pantry.today.outlook
  live minutes_left = @outlook.minutes - pantry.now

  <section class="panel progress" aria-label="Households">
    <dl>
      <div class="served"><dt>"served"</dt><dd>"{@served}"</dd></div>
      <div class="in-line"><dt>"in line"</dt><dd>"{@waiting}"</dd></div>
      <div class="likely"><dt>"likely to come"</dt><dd>"{@to_come}"</dd></div>
    </dl>
    <div class="track" aria-hidden="true">
      <span class="served" style.flex-grow={@served}></span>
      <span class="in-line" style.flex-grow={@waiting}></span>
      <span class="likely" style.flex-grow={@to_come}></span>
    </div>
    <p class="clock">
      if pantry.today.phase == :setting_up {
        "Not open yet"
      } else if @minutes_left > 0 {
        "{locale.duration(1m * @minutes_left)} to go"
      } else {
        "Past closing time"
      }
    </p>
    <label>
      <input
        type="checkbox"
        role="switch"
        checked={@outlook.is_line_closed}
        on.change={steps.set_outlook(Outlook { ..@outlook, is_line_closed: checked })}
      />
      "Nobody else is coming"
    </label>
  </section>
}
