// What's saved of a crew's going in and coming out.
import bytes { Bytes }
import time { Date }
import ./site_time { whole_minute }
import ./work { CrewSize }

// A time in whole minutes, and the id of whoever recorded it.
pub data Stamp { at: Moment, by_id: Text }

// Latecomers who joined their crew together.
pub data Addition { heads: CrewSize, entered: Stamp }

// A crew that has gone in. It has the parts of its booking that can no longer change. `first_heads`
// and `entered` are those of its check-in, and `additions` has whoever came later, in order.
pub data CheckIn {
  date: Date,
  id: Text,
  leader_id: Text,
  space_id: Text,
  blocks: Bool,
  first_heads: CrewSize,
  entered: Stamp,
  additions: List<Addition> = [],
} where first_heads + additions.sum(it => it.heads) <= 999

pub CheckIn is Bytes { first_heads as "heads" }  // the name that it was first saved under

pub fn CheckIn.is_for(self, date: Date, id: Str) -> Bool { @date == date and @id == id }

// Everyone who has gone in, latecomers included.
pub fn CheckIn.heads(self) -> CrewSize { @first_heads + @additions.sum(it => it.heads) }

// When the last of the crew went in.
pub fn CheckIn.last_entry(self) -> Moment { @additions.last()?.entered.at else @entered.at }

// The crew's last time in is the later only if the server's clock has been set back.
pub fn CheckIn.next_stamp(self, now: Moment, by_id: Str) -> Stamp {
  Stamp { at: max(whole_minute(now), @last_entry()), by_id }
}

pub fn CheckIn.with_addition(self, addition: Addition) -> CheckIn {
  CheckIn { ..self, additions: @additions + [addition] }
}

// These latecomers as a crew of their own, on the same work.
pub fn CheckIn.only(self, addition: Addition) -> CheckIn {
  CheckIn { ..self, first_heads: addition.heads, entered: addition.entered, additions: [] }
}

// A crew that has come out again.
pub data Visit { check_in: CheckIn, left: Stamp, minutes_overdue: Int }
