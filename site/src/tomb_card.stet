// One tomb today: how many people are inside through the day, and which crews are there now.
import icons { Icon }
import ../../share/site_time { clock }
import ../../share/timing { step }
import ../../share/wording { people }
import ../../src/calendar { Day }
import ../../src/overview { TombToday }
import ./crew_card { address_of, is_inside_now }
import ./site_clock
import ./timeline_layout { hours_around }

pub view TombCard(tomb: TombToday) {
  live inside = tomb.day.entries.filter(entry => is_inside_now(entry, site_clock.now))
  live head_count = @inside.sum(entry => entry.work.crew)
  live spaces = tomb.day.schedule.plan.spaces.size.with_noun("space", "spaces")
  live next = tomb.day.entries.first_where(entry => entry.work.from > site_clock.now.minute)

  <article class="card stack tomb-card">
    <header class="row">
      <hgroup>
        <h2><a href="/tombs/{tomb.id}">{tomb.name}</a></h2>
        <p>"{@spaces} · {tomb.day.entries.size.with_noun("crew", "crews")} today"</p>
      </hgroup>
      <p class="head-count end"><strong>"{@head_count}"</strong><small>"inside now"</small></p>
    </header>
    <Occupancy day={tomb.day}/>
    if not @inside.is_empty() {
      <ul class="list">
        for entry in @inside key entry.key.id {
          <li>
            <div>
              <a href={address_of(entry.key)}>{entry.space_name}</a>
              <small>"{people(entry.work.crew)} · {entry.leader}"</small>
            </div>
            if entry.work.blocks { <span class="badge danger">"Blocks the way"</span> }
            <span class="muted">"out by {clock(entry.work.to)}"</span>
          </li>
        }
      </ul>
    } else if @next is some(entry) {
      <p class="muted">"The next crew goes in at {clock(entry.work.from)}."</p>
    } else {
      <p class="muted">"No more work is booked today."</p>
    }
    <footer class="row">
      <a class="button" href="/tombs/{tomb.id}" aria-label="Open {tomb.name}">
        "Open"<Icon name={icons.arrow_right}/>
      </a>
    </footer>
  </article>
}

// A column for each quarter of an hour, as tall as the number of people inside when it begins.
view Occupancy(day: Day) {
  live works = day.entries.map(entry => entry.work)
  live hours = hours_around(@works)
  live starts =
    List.filled_by((@hours.last - @hours.first) * 60 / step, i => @hours.first * 60 + i * step)
  live counts = @starts.map(at => @works.filter(it => it.is_inside_at(at)).sum(it => it.crew))
  live most = max(@counts.max() else 0, 1)

  <div class="occupancy" aria-hidden="true">
    for i, count in @counts key i {
      <i
        class.gone={@starts[i] + step <= site_clock.now.minute}
        class.current={@starts[i] <= site_clock.now.minute < @starts[i] + step}
        style.height="{count * 100 / @most}%"
        data-tip="{people(count)} at {clock(@starts[i])}"
      ></i>
    }
  </div>
  <small class="row muted ends" aria-hidden="true">
    <span>{clock(@hours.first * 60)}</span><span class="end">{clock(@hours.last * 60)}</span>
  </small>
}
