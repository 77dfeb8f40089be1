// The reader's own bookings that aren't over yet, by day.
import ../../src/overview { OwnEntry }
import ./crew_card { CrewCard }
import ./site_clock

const shown_at_first = 5

pub view MyWork(work: List<OwnEntry>) {
  var shows_all = false
  live shown = if @shows_all { work } else { work[..min(work.size, shown_at_first)].list() }

  <aside class="card stack my-work">
    <h2>"Your work"</h2>
    if work.is_empty() {
      <p class="muted">"You have nothing booked. Open a tomb to book a space."</p>
    }
    for i, own in @shown key own.entry.key.id {
      date = own.entry.key.date
      if i == 0 or work[i - 1].entry.key.date != date {
        <h3>
          if date == site_clock.now.date { "Today" } else { {site_clock.now.name_day(date)} }
        </h3>
      }
      <CrewCard entry={own.entry} tomb_name={own.tomb_name}/>
    }
    if @shown.size < work.size {
      <button class="ghost" on.click={@shows_all = true}>"Show all {work.size}"</button>
    }
  </aside>
}
