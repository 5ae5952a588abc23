// How a complaint ends.
pub type Outcome =
  | refunded(Int)
  | nothing_owed
  | not_in_records
  | already_refunded
  | declined
  | withdrawn

// Where a complaint has got to, as lists show it.
pub table Status   | label: Str {
  waiting          | "Waiting"
  checking         | "Being checked"
  refunded         | "Refunded"
  nothing_owed     | "Nothing owed"
  not_in_records   | "Not in the records"
  already_refunded | "Already refunded"
  declined         | "Declined"
  withdrawn        | "Withdrawn"
}

pub table Outcome.status(self) -> Status {
  :refunded(_)      => :refunded
  :nothing_owed     => :nothing_owed
  :not_in_records   => :not_in_records
  :already_refunded => :already_refunded
  :declined         => :declined
  :withdrawn        => :withdrawn
}
