// Why a slot's number always fits in 32 bits. These aren't limits on what a caller may ask for,
// since no calendar can reach them. Each follows from the one before, and is rounded up.

// Moments span 2^60 microseconds, which is about 3.84 billion slots.
pub const max_calendar_slots = 3_900_000_000

// A layout has a cell for every 8 slots of the calendar, and one more.
pub const max_cells = 490_000_000

// A set has no more slots than all of those cells do. This is still under 2^32.
pub const max_set_slots = 4_000_000_000

// A set has a word for every 64 slots, and a few to spare. Even their slots are under 2^32.
pub const max_set_words = 65_000_000
