// The two limits on a collection. They're the same number only because each is kept in a u32.

// The most cards that a plain list can have, and the most entries that a collection can.
pub const max_collection_size = 0xffff_ffff

// The most copies of one card that a player can own.
pub const max_quantity = 0xffff_ffff
