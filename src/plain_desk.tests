// A slow, plain desk, written from SPEC.md and NOTES.md. workday.tests compares the server with it,
// so it mustn't call any of the server's functions.
import time
import ../share/card { CardNumber }
import ../share/entries { Entry, Finding }
import ../share/outcome { Outcome }
import ../share/taps { Tap }
import ../share/tariff { Tariff }
import ./decisions { Proposal }

pub data PlainComplaint {
  id: Text,
  rider: Text,
  card: CardNumber,
  day: time.Date,
  entries: List<Entry>,
  // How often its rider has changed the card, the day or the taps.
  changes: Int = 0,
  checked_by: List<Text> = [],
  // Who made the finding that stands on each tap, by the tap's id.
  found_by: Map<Int, Text> = Map(),
  outcome: Outcome? = none,
  closed_by: Text? = none,
  closed_under: Tariff? = none,
}

pub fn PlainComplaint.has_own_tap_found(self) -> Bool {
  @entries.any(it => not it.is_added and it.finding is :confirmed | :corrected(_))
}

// Gives them in the order of their ids.
pub fn PlainComplaint.shown_entries(self) -> List<Entry> {
  @entries.filter(it => not it.is_added or @has_own_tap_found()).sorted_by(it => it.id)
}

// Gives each in replay order, as it was corrected if it has been.
pub fn PlainComplaint.listed_taps(self) -> List<Tap> {
  @shown_entries()
    .map(it => if it.finding is :corrected(tap) { tap } else { it.tap })
    .sorted_by(turn)
}

pub fn PlainComplaint.mark(edit self, entry: Entry, finding: Finding, clerk: Str) {
  @entries = @entries.filter(it => it != entry) + [Entry { ..entry, finding }]
  @entries.retain(it => not it.is_added or it.finding is :confirmed | :corrected(_))
  @checked_by.push(clerk)
  _ = @found_by.swap_remove(entry.id)
  if finding is not :unchecked and @entries.any(it => it.id == entry.id) {
    @found_by[entry.id] = clerk
  }
}

pub fn PlainComplaint.add(edit self, tap: Tap, clerk: Str) {
  @mark(Entry { id: lowest_free_id(@entries), tap, is_added: true }, :confirmed, clerk)
}

// The history gets a line for each tap that's taken off, and one for each finding.
pub fn PlainComplaint.replace_findings(edit self, found: [Entry], clerk: Str) {
  for entry in @entries.filter(it => it.is_added and not found.has(it)) {
    @mark(entry, :unchecked, clerk)
  }

  @entries = []
  for entry in found { @mark(entry, entry.finding, clerk) }
}

fn lowest_free_id(entries: [Entry]) -> SafeInt {
  var id = 0
  for taken in entries.map(it => it.id).sorted() {
    if taken == id { id += 1 }
  }

  id
}

// Follows the four steps, crossing each recorded tap off as it's used. Returns none if there's no
// matching them.
pub fn plain_match(entries: [Entry], recorded: [Tap]) -> List<Entry>? {
  own = entries.filter(it => not it.is_added).sorted_by(it => (turn(it.tap), it.id))
  var left = recorded.sorted_by(turn), findings = Map<Int, Finding>()
  for entry in own {
    if entry.finding is :corrected(tap) and cross_off(edit left, tap) {
      findings[entry.id] = entry.finding
    }
  }

  for entry in own {
    if not findings.has(entry.id) and cross_off(edit left, entry.tap) {
      findings[entry.id] = :confirmed
    }
  }

  if findings.size < own.size - findings.size { return none }
  var result = List<Entry>()
  for entry in own {
    for gap in 0..=10 {
      for tap in copy left {
        is_near =
          tap.service == entry.tap.service and (turn(tap).0 - turn(entry.tap).0).abs() == gap
        if is_near and not findings.has(entry.id) and cross_off(edit left, tap) {
          findings[entry.id] = :corrected(tap)
        }
      }
    }

    result.push(Entry { ..entry, finding: findings.get(entry.id) else :not_found })
  }

  for tap in left {
    result.push(Entry { id: lowest_free_id(result), tap, finding: :confirmed, is_added: true })
  }

  if result.size > 50 { none } else { result.sorted_by(it => it.id) }
}

fn turn(tap: Tap) -> (Int, Int, Int) {
  (tap.time.ms_since_midnight() / 60_000, -Int(tap.charged), Int(tap.service))
}

fn cross_off(edit taps: List<Tap>, tap: Tap) -> Bool {
  _ = taps.remove(taps.find(tap) else return false)
  true
}

pub data PlainLoad {
  card: CardNumber,
  day: time.Date,
  loaded_by: Text,
  taps: List<Tap>,
  taken_back_by: Text? = none,
}

pub data PlainDesk {
  complaints: List<PlainComplaint> = [],
  fares: Map<time.Date, Tariff> = Map(),
  loads: List<PlainLoad> = [],
}

fn PlainDesk.latest_load(self, complaint: PlainComplaint) -> PlainLoad? {
  @loads.last_where(it => it.card == complaint.card and it.day == complaint.day)
}

pub fn PlainDesk.has_notice(self, complaint: PlainComplaint) -> Bool {
  complaint.outcome is none and @latest_load(complaint)?.taken_back_by is not none
}

pub fn PlainDesk.records_for(self, complaint: PlainComplaint) -> PlainLoad? {
  latest = try @latest_load(complaint)
  if latest.taken_back_by is not none { return none }
  if latest.loaded_by == complaint.rider or complaint.outcome is not none { return none }
  PlainLoad { ..latest, taps: latest.taps.sorted_by(turn) }
}

pub fn PlainDesk.fares_for(self, complaint: PlainComplaint) -> Tariff? {
  if complaint.outcome is not none { return complaint.closed_under }
  for first_day in @fares.keys().sorted().reversed() {
    if first_day <= complaint.day { return @fares.get(first_day) }
  }

  none
}

pub fn PlainDesk.proposal(self, complaint: PlainComplaint) -> Proposal {
  same_day = @complaints.filter(it => it.card == complaint.card and it.day == complaint.day)
  was_refunded = same_day.any(it => it.outcome is some(:refunded(_)))
  if was_refunded and complaint.has_own_tap_found() { return :close(:already_refunded) }
  var recorded = List<Tap>()
  for entry in complaint.shown_entries() {
    match entry.finding {
      :unchecked => return :check_taps
      :confirmed => recorded.push(entry.tap)
      :corrected(tap) => recorded.push(tap)
      :not_found => {}
    }
  }

  loaded = @records_for(complaint)?.taps
  if recorded.is_empty() {
    for tap in loaded else [] {
      if complaint.shown_entries().any(it => it.tap == tap) { return :differs_from_records }
    }

    return :close(:not_in_records)
  }

  excess = overpaid(recorded, @fares_for(complaint) else return :enter_fares)
  if loaded is some(taps) and taps != recorded.sorted_by(turn) { return :differs_from_records }
  :close(if excess > 0 { :refunded(excess) } else { :nothing_owed })
}

// Whether its refund would shut out a complaint that wasn't among the earlier ones as it is now.
pub fn PlainDesk.has_newcomer(self, complaint: PlainComplaint, earlier: [PlainComplaint]) -> Bool {
  if @proposal(complaint) is not :close(:refunded(_)) { return false }
  for other in @complaints {
    if other.id == complaint.id or other.outcome is not none { continue }
    if other.card != complaint.card or other.day != complaint.day { continue }
    was = earlier.first_where(it => it.id == other.id) else return true
    if was.changes != other.changes or was.listed_taps() != other.listed_taps() { return true }
  }

  false
}

pub fn PlainDesk.proposes_large_refund(self, complaint: PlainComplaint) -> Bool {
  complaint.outcome is none
    and @proposal(complaint) is :close(:refunded(amount))
    and amount > 20_000
}

pub fn PlainDesk.is_barred(self, complaint: PlainComplaint, clerk: Str) -> Bool {
  is_loader = if @records_for(complaint) is some(records) {
    records.loaded_by == clerk
  } else {
    @loads.any(
      it => it.card == complaint.card and it.day == complaint.day and it.loaded_by == clerk
    )
  }

  @proposes_large_refund(complaint)
    and (is_loader or complaint.found_by.any((_, name) => name == clerk))
}

pub fn PlainDesk.close(edit self, at: Int, outcome: Outcome, name: Str) {
  @complaints[at].closed_under = @fares_for(@complaints[at])
  @complaints[at].outcome = outcome
  @complaints[at].closed_by = Text(name)
}

// Lives through the day a minute at a time, counting the window down as a turnstile would.
fn overpaid(taps: [Tap], fares: Tariff) -> Int {
  var excess = 0, minutes_left = -1

  // At 00:00, a trip that began at 23:59 has used a minute of its window.
  var last_nights_minutes_left = fares.window_minutes - 1
  for minute in 0..1_440 {
    boardings = taps.filter(tap => tap.time.ms_since_midnight() == minute * 60_000)
    for tap in boardings.sorted_by(it => (-Int(it.charged), Int(it.service))) {
      price = [fares.trunk, fares.zonal, fares.feeder, fares.cable][Int(tap.service)]
      is_discounted = tap.charged == price.transfer and price.transfer < price.full
      if last_nights_minutes_left >= 0 and is_discounted { continue }
      last_nights_minutes_left = -1
      excess += Int(tap.charged) - Int(if minutes_left < 0 { price.full } else { price.transfer })
      if minutes_left < 0 { minutes_left = fares.window_minutes }
    }

    minutes_left -= 1
    last_nights_minutes_left -= 1
  }

  excess
}
