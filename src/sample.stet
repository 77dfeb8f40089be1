// Two invented tombs and a fortnight of work, for a director who wants to try the app.
import calls
import time { Date }
import server/backend { Tx }
import ../share/plan { Kind, Limit, Plan, Space }
import ../share/safety { is_safe }
import ../share/schedule { Schedule }
import ../share/site_time { SiteTime, friday }
import ../share/work { Booking, CrewSize, Minute, Trade, Work }
import ./access
import ./days
import ./state { State, Tomb }
import ./validity { is_current, is_valid }

table Site   | title: Str {
  nebseny    | "Tomb of Nebseny"
  shaft_tomb | "Shaft tomb 7"
}

table Room    | site: Site  | title: Str        | kind: Kind | entered_from: Str? | limit: Limit {
  stairs      | :nebseny    | "Entrance stairs" | :stairs    | none               | 16
  hall        | :nebseny    | "Pillared hall"   | :chamber   | "stairs"           | 14
  chapel      | :nebseny    | "North chapel"    | :chamber   | "hall"             | 4
  corridor    | :nebseny    | "Long corridor"   | :passage   | "hall"             | 8
  shrine      | :nebseny    | "Statue shrine"   | :chamber   | "corridor"         | 3
  shaft       | :nebseny    | "Burial shaft"    | :shaft     | "corridor"         | 5
  antechamber | :nebseny    | "Antechamber"     | :chamber   | "shaft"            | 8
  burial      | :nebseny    | "Burial chamber"  | :chamber   | "antechamber"      | 6
  niche       | :nebseny    | "Canopic niche"   | :chamber   | "antechamber"      | 3
  tunnel      | :nebseny    | "Robbers' tunnel" | :passage   | "hall"             | 3
  cache       | :nebseny    | "Mummy cache"     | :chamber   | "tunnel"           | 5
  pit         | :shaft_tomb | "Main shaft"      | :shaft     | none               | 6
  east        | :shaft_tomb | "East chamber"    | :chamber   | "pit"              | 4
  crawlway    | :shaft_tomb | "Crawlway"        | :passage   | "pit"              | 2
  west        | :shaft_tomb | "West chamber"    | :chamber   | "crawlway"         | 4
}

// Each job comes round once in `period` days.
table Job | room: Room | hours: (Int, Int) | crew: CrewSize | blocks: Bool | trade: Trade
    | period: Int {
  plaster | :burial | (7, 12)  | 3 | false | :conservation | 1
  jars    | :niche  | (9, 12)  | 2 | false | :survey       | 2
  winch   | :shaft  | (13, 15) | 4 | true  | :excavation   | 3
  soot    | :chapel | (8, 16)  | 2 | false | :conservation | 1
  rubble  | :tunnel | (7, 12)  | 2 | true  | :excavation   | 2
  coffins | :cache  | (13, 17) | 3 | false | :survey       | 4
  statues | :shrine | (14, 17) | 2 | false | :conservation | 3
  sieving | :east   | (7, 14)  | 4 | false | :excavation   | 1
  section | :west   | (10, 15) | 2 | false | :survey       | 2
}

table Job.purpose(self) -> Str {
  :plaster => "Securing the painted ceiling"
  :jars    => "Photographing the jars"
  :winch   => "Winching out spoil"
  :soot    => "Cleaning soot from the reliefs"
  :rubble  => "Clearing flood rubble"
  :coffins => "Mapping the coffin fragments"
  :statues => "Rejoining the seated statues"
  :sieving => "Sieving the floor deposit"
  :section => "Drawing the section"
}

export mutation load(edit db: State, edit tx: Tx) {
  access.check_may_plan(tx)
  if db.tombs.size() > 0 {
    fail calls.invalid("The sample is only for a mission that has no tombs yet.")
  }

  add_site(edit db, edit tx, :nebseny)
  add_site(edit db, edit tx, :shaft_tomb)
}

fn add_site(edit db: State, edit tx: Tx, site: Site) {
  (plan, now) = (plan_of(site), SiteTime(tx.now))
  if not plan.is_sound() { panic("each sample space has a way out") }
  db.tombs.put(site.name, Tomb { name: site.title, plan, is_sample: true })

  spec original = db
  for offset in 0..14 {
    invariant if is_valid(original) { is_valid(db) }
    invariant if is_current(original, now) { is_current(db, now) }
    invariant if is_all_to_come(original, tx.user_id, now) { is_all_to_come(db, tx.user_id, now) }

    date = now.date.plus_days(offset) else break
    if offset > 0 and date.weekday() == friday { continue }
    jobs = Job.all.filter(job => job.room.site == site and offset % job.period == 0)
    var day = Schedule { plan }
    for work in jobs.filter_map(job => still_to_do(job, now.elapsed(date))) {
      invariant is_safe(day) and identical(day.plan, plan) and day.since == 0
      invariant every booking in day.bookings {
        booking.leader_id == tx.user_id and booking.work.from >= now.elapsed(date)
      }

      day = days.admit(day, Booking { id: tx.new_id(), leader_id: tx.user_id, work })
    }

    days.save(edit db, site.name, date, day)
  }
}

// All the work that's saved is this leader's, and none of it has begun.
spec fn is_all_to_come(db: State, leader_id: Str, now: SiteTime) -> Bool {
  every key: (Text, Date) {
    if db.days.row(key) is some(day) {
      key.1 >= now.date and day.since == 0 and every booking in day.bookings {
        booking.leader_id == leader_id and booking.work.from >= now.elapsed(key.1)
      }
    }
  }
}

fn plan_of(site: Site) -> Plan {
  rooms = Room.all.filter(room => room.site == site)
  Plan {
    spaces: Map.of(
      rooms,
      room => (
        Text(room.name),
        Space {
          name: room.title,
          kind: room.kind,
          entered_from: room.entered_from.map(id => Text(id)),
          limit: room.limit,
        },
      ),
    ),
  }
}

fn still_to_do(job: Job, elapsed: Minute) -> Work? {
  (from, to) = (max(job.hours.0 * 60, elapsed), job.hours.1 * 60)
  if from >= to { return none }
  Work {
    space_id: job.room.name,
    from,
    to,
    crew: job.crew,
    blocks: job.blocks,
    trade: job.trade,
    purpose: job.purpose(),
  }
}
