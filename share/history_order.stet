// The orders that the history can be in. Its address and scripts name them, as in `sort=-minutes`,
// so these words can't change along with an entry's fields.
pub const by_time = "reported_at"
pub const by_length = "minutes"

pub const newest_first = "-{by_time}"
