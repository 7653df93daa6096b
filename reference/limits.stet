// The limits of format/limits.stet, for the claims. They're written out again so that a slip in the
// code's can't change what's claimed.

pub const max_collection_size = 4_294_967_295
pub const max_quantity = 4_294_967_295
