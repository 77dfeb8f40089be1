// One tomb today: how many people are booked through the day, and which crews are inside or
// expected now.
import icons { Icon }
import ../../share/site_time { clock }
import ../../share/timing { step }
import ../../share/wording { people }
import ../../src/calendar { BookedDay, Entry }
import ../../src/overview { TombToday }
import ./check_controls { CheckControls }
import ./crew_card { Badges, address_of, heads_of, is_expected, is_overdue, size_in_words }
import ./names { Name }
import ./site_clock
import ./timeline_layout { hours_around }

pub view TombCard(tomb: TombToday) {
  live current =
    tomb.checked_in + tomb.day.entries.filter(entry => is_expected(entry, site_clock.now))
  live head_count = tomb.checked_in.sum(entry => heads_of(entry))
  live spaces = tomb.day.schedule.plan.spaces.size.with_noun("space", "spaces")
  live next = tomb.day.entries.first_where(entry => entry.work.from > site_clock.now.minute)

  <article class="card stack tomb-card">
    <header class="row">
      <hgroup>
        <h2><a href="/tombs/{tomb.id}"><Name text={tomb.name}/></a></h2>
        <p>"{@spaces} · {tomb.day.entries.size.with_noun("crew", "crews")} today"</p>
      </hgroup>
      <p class="head-count end"><strong>"{@head_count}"</strong><small>"inside now"</small></p>
    </header>
    <Occupancy day={tomb.day}/>
    if not @current.is_empty() {
      <ul class="list">
        for entry in @current key entry.key.id { <CurrentCrew entry={entry}/> }
      </ul>
    } else if @next is some(entry) {
      <p class="muted">"The next crew goes in at {clock(entry.work.from)}."</p>
    } else {
      <p class="muted">"No more work is booked today."</p>
    }
    <footer class="row">
      <a class="button" href="/tombs/{tomb.id}" aria-label="Open {tomb.name}">
        "Open"<Icon name={icons.arrow_right}/>
      </a>
    </footer>
  </article>
}

view CurrentCrew(entry: Entry) {
  live now = site_clock.now
  live day = if entry.key.date == @now.date { "" } else { "{@now.name_day(entry.key.date)}, " }

  <li>
    <div>
      <a href={address_of(entry.key)}><Name text={entry.space_name}/></a>
      <small>"{size_in_words(entry)} · " <Name text={entry.leader}/></small>
    </div>
    <Badges entry={entry}/>
    <span class="muted">
      "{if is_overdue(entry, @now) { "due" } else { "out by" }} {@day}{clock(entry.work.to)}"
    </span>
    <CheckControls entry={entry}/>
  </li>
}

// A column for each quarter of an hour, as tall as the number of people booked when it begins.
view Occupancy(day: BookedDay) {
  live works = day.entries.map(entry => entry.work)
  live hours = hours_around(@works)
  live starts =
    List.filled_by((@hours.last - @hours.first) * 60 / step, i => @hours.first * 60 + i * step)
  live counts = @starts.map(at => @works.filter(it => it.is_inside_at(at)).sum(it => it.crew))
  live most = max(@counts.max() else 0, 1)

  <div class="occupancy" aria-hidden="true">
    for i, count in @counts key i {
      <i
        class.gone={@starts[i] + step <= site_clock.now.minute}
        class.current={@starts[i] <= site_clock.now.minute < @starts[i] + step}
        style.height="{count * 100 / @most}%"
        data-tip="{people(count)} booked at {clock(@starts[i])}"
      ></i>
    }
  </div>
  <small class="row muted ends" aria-hidden="true">
    <span>{clock(@hours.first * 60)}</span><span class="end">{clock(@hours.last * 60)}</span>
  </small>
}
