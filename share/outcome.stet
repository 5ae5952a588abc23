// How a complaint ends.
pub type Outcome =
  | refunded(Int)
  | nothing_owed
  | not_in_records
  | already_refunded
  | declined
  | withdrawn
