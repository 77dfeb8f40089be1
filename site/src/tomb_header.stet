// The top of each of a tomb's screens.
import icons { Icon }
import time { Date }
import ../../share/direction { isolated }
import ../../src/tombs { TombDetails }
import ./names { Name }
import ./site_clock

pub table Section | label: Str {
  day             | "Day"
  week            | "Week"
  logbook         | "Logbook"
  plan            | "Plan"
}

fn address(tomb_id: Str, section: Section, date: Date) -> Href {
  match section {
    :day => "/tombs/{tomb_id}?date={date}"
    :week => "/tombs/{tomb_id}/week?date={date}"
    :logbook => "/tombs/{tomb_id}/logbook"
    :plan => "/tombs/{tomb_id}/plan"
  }
}

// `date` is where the other sections open.
pub view TombHeader(
  tomb: TombDetails,
  section: Section,
  date: Date,
  subtitle: Str,
  children: view(),
) {
  <title>"{isolated(tomb.name)} · {subtitle}"</title>
  <header class="tomb-header">
    <hgroup>
      <h1><Name text={tomb.name}/></h1>
      <p class="row">
        <span>{subtitle}</span> if tomb.is_sample { <span class="badge warning">"Sample"</span> }
      </p>
    </hgroup>
    <div class="row">children()</div>
    <nav class="sections" aria-label="This tomb">
      for other in Section.all {
        <a href={address(tomb.id, other, date)} aria-current={if other == section { "page" }}>
          {other.label}
        </a>
      }
    </nav>
  </header>
}

// Moves by `days` at a time, which `unit` names.
pub view DateStepper(date: Date, unit: Str = "day", days: Int = 1, on.pick: Date) {
  <div class="row stepper">
    <button
      class="ghost"
      disabled={date == site_clock.now.date}
      on.click={on.pick(site_clock.now.date)}
    >
      "Today"
    </button>
    <button
      class="icon"
      aria-label="Previous {unit}"
      on.click={on.pick(date.plus_days(-days) else date)}
    >
      <Icon name={icons.chevron_left}/>
    </button>
    <input type="date" aria-label="Date" value={date} on.change={on.pick(value)}/>
    <button
      class="icon"
      aria-label="Next {unit}"
      on.click={on.pick(date.plus_days(days) else date)}
    >
      <Icon name={icons.chevron_right}/>
    </button>
  </div>
}
