// One row of a running order: a fixed bulletin, or an item such as a song or a family notice.
import ./seconds { ClockTime, Length }

pub type Importance = optional | normal | essential

pub type Role = bulletin(ClockTime) | item(Importance)

// How long a row was on the air, from its start until the next row could begin. If the presenter
// skipped it without entering a duration, it's assumed to have run as the table timed it.
pub data Actual { length: Length, is_assumed: Bool = false }

pub data Row {
  title: Text,
  role: Role,
  length: Length,
  // Read this through `permitted_overlap`, since a day's file can give one to a bulletin.
  overlap: Length = 0,
  actual: Actual? = none,
} where overlap <= length, "the overlap is longer than the row"

pub fn Row.fixed_time(self) -> ClockTime? {
  claim every time: ClockTime { (result == time) == (@role == :bulletin(time)) }

  if @role is :bulletin(time) { time } else { none }
}

pub fn Row.is_bulletin(self) -> Bool {
  claim result == (@role is not :item(_))

  @role is :bulletin(_)
}

pub fn Row.is_essential(self) -> Bool { @role is :item(:essential) }

// How much of its end may be faded or talked over. A bulletin is always read in full.
pub fn Row.permitted_overlap(self) -> Length {
  if @is_bulletin() { 0 } else { @overlap }
}

// The air time that it takes if none of its overlap is used.
pub fn Row.longest(self) -> Length {
  // **A row runs for its length, until an actual duration takes the place of that.**
  claim if @actual is none { result == @length }
  claim if @actual is some(actual) { result == actual.length }

  if @actual is some(actual) { actual.length } else { @length }
}

// The air time that it takes if all of its overlap is used.
pub fn Row.shortest(self) -> Length {
  // **Only an item with no actual duration can lose anything,** and then just its overlap.
  claim result <= @longest()
  claim @longest() - result == if @role is :item(_) and @actual is none { @overlap } else { 0 }

  if @actual is some(actual) { actual.length } else { @length - @permitted_overlap() }
}
