// Words for claims about five-minute marks, which are the times at which slots begin.

// In microseconds. Claims use this, and never the code's `slot_micros`, so that a slip in either
// one fails a proof.
pub const five_minutes = 300_000_000

pub spec fn is_mark(time: Moment) -> Bool { time.micros() % five_minutes == 0 }

// How many slots a rehearsal takes, once its length is rounded up.
pub spec fn slot_count(length: Duration) -> Int { length.micros().ceil_div(five_minutes) }

// When a rehearsal ends, in microseconds, once its length is rounded up.
pub spec fn end_of(start: Moment, length: Duration) -> Int {
  start.micros() + slot_count(length) * five_minutes
}
