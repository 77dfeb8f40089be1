// A day hour by hour. Each space has a row, with its load and the crews that work in it.
import unicode
import ../../share/direction { isolated }
import ../../share/history { plan_at }
import ../../share/site_time { clock, hours_of }
import ../../share/work { Minute, Trade, Work, minutes_per_day }
import ../../src/calendar { Day, Entry }
import ./crew_card { address_of }
import ./diagram { fullness }
import ./names { Name }
import ./periods { Period, limits, periods }
import ./site_clock
import ./timeline_layout { Hours, hours_around, lanes, stretches }

// A space and a half hour that someone has pointed at.
pub data Slot { space_id: Text, from: Minute }

// `request` is work that isn't booked yet, which is outlined in each space that it would load.
pub view Timeline(day: Day, request: Work? = none, on.pick: Slot) {
  live works = day.entries.map(entry => entry.work)
  live hours = hours_around(if request is some(work) { @works + [work] } else { @works })
  live now = site_clock.now
  live spans = periods(day.schedule, day.formers, 0, minutes_per_day)
  live loaded = request.map(
    work => plan_at(day.schedule.plan, day.formers, work.to - 1).way_out(work.space_id)
  ) else []

  <div class="card timeline" role="group" aria-label="Hour by hour">
    <div style.--hour="{@hours.percent_of(60)}%">
      <div class="line">
        <span class="label"></span>
        <div class="hours">
          for hour in @hours.first..@hours.last {
            <span class="hour"><span>{hour.zero_pad(2)}</span></span>
          }
        </div>
      </div>
      for id in day.schedule.plan.tour() {
        <Row
          day={day}
          spans={@spans}
          space_id={id}
          hours={@hours}
          on.pick={on.pick(Slot { space_id: id, from: value })}
        >
          if request is some(work) and @loaded.has(id) {
            <span
              class="request"
              style.left="{@hours.percent_at(work.from)}%"
              style.width="{@hours.percent_of(work.to - work.from)}%"
            ></span>
          }
          if day.date == @now.date and @hours.first * 60 <= @now.minute < @hours.last * 60 {
            <span class="now" style.left="{@hours.percent_at(@now.minute)}%"></span>
          }
        </Row>
      }
    </div>
  </div>
  <Legend/>
}

view Row(
  day: Day,
  spans: List<Period>,
  space_id: Text,
  hours: Hours,
  on.pick: Minute,
  children: view(),
) {
  live plan = day.schedule.plan
  live here = day.entries.filter(entry => entry.work.space_id == space_id)
  live lane_of = lanes(@here.map(entry => entry.work))
  live lane_count = (@lane_of.max() else -1) + 1

  <div class="line" data-space={@plan.name_of(space_id)}>
    <span class="label" style.--depth="{min(@plan.way_out(space_id).size, 8)}">
      <Name text={@plan.name_of(space_id)}/>
      <small class="muted">"max {limits(spans, space_id).map(it => "{it}").join(" → ")}"</small>
    </span>
    // Pointing at a time is a shortcut. The booking form offers the same choice to a keyboard.
    <div
      class="track"
      role="presentation"
      style.--lanes="{@lane_count}"
      on.click={
        if not event.target_is_self { return }
        halves = (hours.last - hours.first) * 2
        half = (event.x / event.width * F64(halves)).floor().to_int_clamped(0, halves - 1)
        on.pick(hours.first * 60 + half * 30)
      }
    >
      <LoadStrip spans={spans} space_id={space_id} hours={hours}/>
      for i, entry in @here key entry.key.id {
        <Bar entry={entry} lane={@lane_of.get(i) else 0} hours={hours}/>
      }
      children()
    </div>
  </div>
}

view LoadStrip(spans: List<Period>, space_id: Text, hours: Hours) {
  for stretch in stretches(spans, space_id) key stretch.from {
    <span
      class="load {fullness(stretch.load, stretch.limit).name}"
      role="img"
      aria-label="{stretch.load} of {stretch.limit} from {clock(stretch.from)} to {clock(stretch.to)}"
      style.left="{hours.percent_at(stretch.from)}%"
      style.width="{hours.percent_of(stretch.to - stretch.from)}%"
    >
      <span>"{stretch.load}"</span>
    </span>
  }
}

view Bar(entry: Entry, lane: Int, hours: Hours) {
  live work = entry.work

  <a
    class="bar {@work.trade.name}"
    class.blocks={@work.blocks}
    href={address_of(entry.key)}
    data-tip="{hours_of(@work)} · {isolated(@work.purpose)} · {isolated(entry.leader)}"
    style.left="{hours.percent_at(@work.from)}%"
    style.width="{hours.percent_of(@work.to - @work.from)}%"
    style.--lane="{lane}"
  >
    <span class="size">"{@work.crew}"</span> " " <span class="dot">"· "</span>
    <span class.only-words={not has_digit(@work.purpose)}><Name text={@work.purpose}/></span>
  </a>
}

fn has_digit(text: Str) -> Bool {
  unicode.split_prefix_where(text, it => not unicode.is_digit(it)).1 != ""
}

pub view Legend() {
  <small class="row muted legend">
    <span><i class="load used"></i>"In or beyond"</span>
    <span><i class="load full"></i>"At its limit"</span>
    for trade in Trade.all { <span><i class="bar {trade.name}"></i>{trade.label}</span> }
    <span><i class="bar excavation blocks"></i>"Blocks the way"</span>
  </small>
}
