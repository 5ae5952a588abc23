// A complaint as it's saved, and the ways in which one may change. `State.rules` applies those.
import time
import server/backend { Tx }
import server/private_rows { Private }
import server/store
import ../share/card { CardNumber }
import ../share/entries { Entry, confirmed_taps, count_unchecked }
import ../share/outcome { Outcome, Status }
import ../share/replay { MidnightRule, current_midnight_rule }
import ../share/taps { Tap, are_same_taps }
import ../share/tariff { Tariff }

// A rider may list this many taps, which leaves room for those that a clerk adds.
pub const max_taps = 30
pub const max_entries = 50

pub type Note = Text where it.char_count() <= 1_000, "Keep this to 1,000 characters."

// A closing keeps the fares and the midnight rule that it was decided under, so a later change
// can't rewrite it.
pub data Closing {
  outcome: Outcome,
  tariff: Tariff?,
  note: Note,
  closed_by: Text,
  closed_at: Moment,
  midnight_rule: MidnightRule = :ends_trips,  // The default is for the first release's rows.
}

// An entry as a clerk left it.
pub data Check { entry: Entry, checked_by: Text, checked_at: Moment }

pub data Complaint {
  card: CardNumber,
  day: time.Date,
  story: Note,
  filed_at: Moment,
  entries: List<Entry>,
  history: List<Check> = [],
  closing: Closing? = none,
  // How often its rider has changed the card, the day or the taps. A change back counts too.
  revision: Int = 0,
}

// A card's digits, and a day on which it was used.
pub type CardDay = (Text, time.Date)

pub fn Complaint.card_day(self) -> CardDay { (Text(@card), @day) }

pub fn Complaint.outcome(self) -> Outcome? { @closing?.outcome }

pub fn Complaint.status(self) -> Status {
  if @closing is some(closing) { return closing.outcome.status() }
  if @history.is_empty() { :waiting } else { :checking }
}

pub fn Complaint.refund(self) -> Int? {
  if @outcome() is some(:refunded(amount)) { amount } else { none }
}

// True if it holds nothing but its rider's own words.
pub fn Complaint.is_untouched(self) -> Bool {
  claim result
    == (@closing is none
      and @history.is_empty()
      and every entry in @entries { entry.finding is :unchecked and not entry.is_added })

  @status() is :waiting
    and @entries.all(entry => entry.finding is :unchecked and not entry.is_added)
}

// True if a clerk has confirmed or corrected one of the rider's own taps, with or without loaded
// records. That's the only sign that the card is theirs.
pub fn Complaint.is_borne_out(self) -> Bool {
  claim result == any entry in @entries {
    not entry.is_added and entry.finding is :confirmed | :corrected(_)
  }

  @entries.any(entry => not entry.is_added and entry.confirmed_tap() is not none)
}

// The entries to show. While a complaint isn't borne out, the taps that clerks added
// are set aside. They aren't deleted, since a clerk has to undo a tap in order to correct it.
pub fn Complaint.current_entries(self) -> List<Entry> {
  if @is_borne_out() { @entries } else { @entries.filter(entry => not entry.is_added) }
}

// The taps that it lists because a clerk corrected or added them, in replay order.
pub fn Complaint.desk_taps(self) -> List<Tap> {
  changed = @current_entries().filter(entry => entry.is_added or entry.finding is :corrected(_))
  confirmed_taps(changed).sorted_by(tap => tap.place_in_day())
}

// True if they made one of the findings that now stand.
pub fn Complaint.has_finding_by(self, clerk_id: Str) -> Bool {
  claim result
    == any at in 0..@history.size { @history[at].checked_by == clerk_id and @still_stands(at) }

  @entries.any(entry => {
    entry.finding is not :unchecked
      and @history.last_where(check => check.entry == entry)?.checked_by == clerk_id
  })
}

// Whether this check in the history is a finding that the complaint still has, and that nobody has
// made afresh since.
spec fn Complaint.still_stands(self, at: Int) -> Bool {
  check = @history.get(at) else return false
  check.entry.finding is not :unchecked
    and @entries.has(check.entry)
    and every later in at + 1..@history.size { @history[later].entry != check.entry }
}

pub fn Complaint.close(edit self, tx: Tx, outcome: Outcome, tariff: Tariff?, note: Note) {
  @closing = Closing {
    outcome,
    tariff,
    note,
    closed_by: tx.user_id,
    closed_at: tx.now,
    midnight_rule: current_midnight_rule,
  }
}

pub data ComplaintIndexes {
  rider: store.Index<Text>,
  card_day: store.Index<CardDay>,
  open_since: store.Index<Moment>,
  closed_at: store.Index<Moment>,
}

pub ComplaintIndexes is store.Indexes<Text, Private<Complaint>> {
  fn add_keys(edit self, _id: Text, stored: Private<Complaint>) {
    complaint = stored.read_for_index(@card_day)
    @rider.add(stored.owner)
    @card_day.add(complaint.card_day())
    match complaint.closing {
      some(closing) => @closed_at.add(closing.closed_at)
      none => @open_since.add(complaint.filed_at)
    }
  }
}

// ## How a complaint may change

// A rider may file a complaint, rewrite it until checking begins, and withdraw it just as it
// stands.
pub fn is_riders_change(before: Complaint?, after: Complaint, now: Moment) -> Bool {
  was = before else return after.is_untouched() and after.filed_at == now
  if after.outcome() is some(:withdrawn) {
    return after == Complaint { ..was, closing: after.closing }
  }

  was.is_untouched() and after.is_untouched() and after.filed_at == was.filed_at
}

// A clerk may check taps and decide, but never speak for the rider.
pub fn is_clerks_change(before: Complaint, after: Complaint) -> Bool {
  before.card == after.card
    and before.day == after.day
    and before.story == after.story
    and before.filed_at == after.filed_at
    and reported_taps(before.entries) == reported_taps(after.entries)
    and after.outcome() is not some(:withdrawn)
}

// Gives each tap as its rider reported it, after its id.
pub fn reported_taps(entries: [Entry]) -> List<(SafeInt, Tap)> {
  entries.filter(entry => not entry.is_added).map(entry => (entry.id, entry.tap))
}

// Whether a change says who made it, and when. The history only grows, and it has every new finding
// and every tap that's taken off. A closing's time decides which month's ledger pays its refund.
pub fn is_signed(before: Complaint, after: Complaint, clerk_id: Str, now: Moment) -> Bool {
  kept = before.history.size
  if after.history.size < kept or after.history[..kept] != before.history { return false }
  new_checks = after.history[kept..]
  new_checks.all(check => check.checked_by == clerk_id and check.checked_at == now)
    and after.entries.all(
      entry => before.entries.has(entry) or new_checks.any(check => check.entry == entry)
    )
    and before.entries.all(
      entry => after.entries.has(entry) or new_checks.any(check => check.entry.id == entry.id)
    )
    and (after.closing is none
      or (after.closing?.closed_by == clerk_id and after.closing?.closed_at == now))
}

// ## How a complaint may end

// Whether what the rider is told is so. `in_force` is the tariff on the complaint's day, and
// `was_refunded` says that its card's day had been refunded. This is true of an open complaint.
pub fn Complaint.has_true_outcome(self, in_force: Tariff?, was_refunded: Bool) -> Bool {
  closing = @closing else return true
  if closing.tariff != in_force or closing.midnight_rule != current_midnight_rule { return false }
  match closing.outcome {
    :refunded(amount) => amount > 0 and @amount_owed(in_force) == amount
    :nothing_owed => @amount_owed(in_force) == 0
    :not_in_records => @entries.all(entry => entry.is_added or entry.finding is :not_found)
    :already_refunded => was_refunded
    :declined => not closing.note.is_blank()
    :withdrawn => true
  }
}

// Whether the operator's records allow its outcome. This is true of an open complaint. It checks
// decisions.propose, so that mustn't call it.
pub fn Complaint.ends_as_recorded(self, recorded: [Tap]) -> Bool {
  outcome = @outcome() else return true
  match outcome {
    :refunded(_) | :nothing_owed => are_same_taps(confirmed_taps(@entries), recorded)
    :not_in_records => @entries.all(entry => entry.is_added or not recorded.has(entry.tap))
    :already_refunded | :declined | :withdrawn => true
  }
}

// Whether its outcome says anything of what the card was charged or refunded.
pub fn Complaint.tells_about_card(self) -> Bool {
  @outcome() is some(outcome) and outcome is not :not_in_records | :declined | :withdrawn
}

// Returns none while there's no telling. This checks decisions.propose, so that mustn't call it.
fn Complaint.amount_owed(self, in_force: Tariff?) -> Int? {
  if count_unchecked(@entries) > 0 or not @is_borne_out() { return none }
  replay.refund(replay.replay(confirmed_taps(@entries), try in_force, current_midnight_rule))
}
