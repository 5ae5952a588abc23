import ./money { pesos_text }

// How a complaint ends.
pub type Outcome =
  | refunded(Int)
  | nothing_owed
  | not_in_records
  | already_refunded
  | declined
  | withdrawn

const max_refund_alone = 20_000

pub const second_person_notice =
  "A refund over {pesos_text(max_refund_alone)} needs a second person"

pub const differing_notice = "These findings differ from the records"

pub fn Outcome.needs_second_person(self) -> Bool {
  self is :refunded(amount) and amount > max_refund_alone
}

// Where a complaint has got to, as lists show it.
pub table Status   | label: Str {
  waiting          | "Waiting"
  checking         | "Being checked"
  refunded         | "Refunded"
  nothing_owed     | "Nothing owed"
  not_in_records   | "Not in the records"
  already_refunded | "Already refunded"
  declined         | "Declined"
  withdrawn        | "Withdrawn"
}

pub table Outcome.status(self) -> Status {
  :refunded(_)      => :refunded
  :nothing_owed     => :nothing_owed
  :not_in_records   => :not_in_records
  :already_refunded => :already_refunded
  :declined         => :declined
  :withdrawn        => :withdrawn
}

pub table Outcome.explanation(self) -> Str {
  :refunded(_)      => "The desk has granted this refund, for the operator to credit to the card."
  :nothing_owed     => "In all, the confirmed taps weren't charged more than they should have been."
  :not_in_records   => "The operator's records have none of these taps for this card on this day."
  :already_refunded => "This card's day was refunded under another complaint, and a day is only refunded once."
  :declined         => "The desk has closed this complaint with no refund."
  :withdrawn        => "This complaint was taken back before it was decided."
}
