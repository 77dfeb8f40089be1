// What's true of all the saved rows at once. src/state.stet has every change prove it.
import time { Date }
import ../share/safety { is_safe, passes_inspection }
import ./state { State }

// Every space has a way out, and every day is a safe one in a tomb that's still there.
pub spec fn is_valid(db: State) -> Bool {
  (every id: Text {
    if db.tombs.row(id) is some(tomb) { tomb.plan.is_sound() }
  })
    and every key: (Text, Date) {
      if db.days.row(key) is some(day) { is_safe(day) and db.tombs.row(key.0) is not none }
    }
}

pub proof fn a_new_server_is_valid() { claim is_valid(State {}) }

pub fn inspect(db: State) -> Bool {
  claim if result { is_valid(db) }

  db.tombs.all().values().all(tomb => tomb.plan.is_sound())
    and db.days.all()
      .to_list()
      .all((((tomb_id, _), day)) => db.tombs.has(tomb_id) and passes_inspection(day))
}
