// How the history files each clearing and cancelling.

// The id of the report, and the number of stretches that it had left afterward. A report only ever
// loses stretches, so no two of its entries have the same number. Saved data and scripts have this
// as a pair, which is why it isn't a record.
pub type HistoryKey = (Text, Int)

pub fn history_key(report_id: Str, stretches_left: Int) -> HistoryKey {
  (report_id, stretches_left)
}

// The history has this just if the report has ended, since that's when it has no stretches left.
pub fn final_key(report_id: Str) -> HistoryKey { history_key(report_id, stretches_left: 0) }

pub fn report_id_of(key: HistoryKey) -> Text { key.0 }

// A key that sorts reports as they were made, and each one's entries likewise. A later entry is one
// with fewer stretches left.
pub fn oldest_first(key: HistoryKey) -> (Text, Int) {
  (report_id, stretches_left) = key
  (report_id, -stretches_left)
}

pub fn key_text(key: HistoryKey) -> Text {
  (report_id, stretches_left) = key
  "{report_id}/{stretches_left}"
}
