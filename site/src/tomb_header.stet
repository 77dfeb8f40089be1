// The top of each of a tomb's screens.
import icons { Icon }
import time { Date }
import ../../src/tombs { TombDetails }
import ./site_clock

pub type Section = day | week | plan

// `date` is where the other sections open.
pub view TombHeader(
  tomb: TombDetails,
  section: Section,
  date: Date,
  subtitle: Str,
  children: view(),
) {
  <title>"{tomb.name} · {subtitle}"</title>
  <header class="tomb-header">
    <hgroup><h1>{tomb.name}</h1><p>{subtitle}</p></hgroup>
    <div class="row">children()</div>
    <nav class="sections" aria-label="This tomb">
      <a href="/tombs/{tomb.id}?date={date}" aria-current={if section is :day { "page" }}>
        "Day"
      </a>
      <a href="/tombs/{tomb.id}/week?date={date}" aria-current={if section is :week { "page" }}>
        "Week"
      </a>
      <a href="/tombs/{tomb.id}/plan" aria-current={if section is :plan { "page" }}>
        "Plan"
      </a>
    </nav>
  </header>
}

// Moves by `days` at a time, which `unit` names.
pub view DateStepper(date: Date, unit: Str = "day", days: Int = 1, on.pick: Date) {
  <button
    class="ghost"
    disabled={date == site_clock.now.date}
    on.click={on.pick(site_clock.now.date)}
  >
    "Today"
  </button>
  <button
    class="icon"
    aria-label="Previous {unit}"
    on.click={on.pick(date.plus_days(-days) else date)}
  >
    <Icon name={icons.chevron_left}/>
  </button>
  <input type="date" aria-label="Date" value={date} on.change={on.pick(value)}/>
  <button class="icon" aria-label="Next {unit}" on.click={on.pick(date.plus_days(days) else date)}>
    <Icon name={icons.chevron_right}/>
  </button>
}
