// What a collection's entries say that its player owns.

// Some copies of one card.
pub data Entry { card: u32, quantity: u32 }
