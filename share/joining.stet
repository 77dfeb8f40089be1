// The calendar shows when each tomb is empty, so everyone who reads it has to be invited.
pub const anyone_may_join = false
