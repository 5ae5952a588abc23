// What a rider types into a complaint, and the mistakes that are pointed out to them.
import calls
import time
import ../share/bogota
import ../share/card { CardNumber }
import ../share/entries { Entry }
import ../share/taps { Tap, are_same_taps }
import ./complaint { Complaint, Note, max_taps }

pub data ReportedTap { key id: SafeInt, tap: Tap }

pub data Report { card: CardNumber, day: time.Date, taps: List<ReportedTap>, story: Note = "" }

pub fn Report.check(self, now: Moment) {
  if @taps.is_empty() { fail calls.invalid("List at least one tap.") }
  if @taps.size > max_taps { fail calls.invalid("List at most {max_taps} taps.") }
  if Set.of(@taps.map(it => it.id)).size < @taps.size {
    fail calls.invalid("Two taps have the same id.")
  }

  if @day > bogota.date(now) {
    fail calls.invalid("That day hasn't come yet.", field: "day")
  }

  for i, reported in @taps {
    check_has_happened(@day, reported.tap, now, field: "taps[{i}].tap.time")
  }
}

pub fn check_has_happened(day: time.Date, tap: Tap, now: Moment, field: Str? = none) {
  if bogota.moment(day, tap.time) > now {
    fail calls.invalid("That time hasn't come yet.", field: field)
  }
}

pub fn Report.to_complaint(self, filed_at: Moment) -> Complaint {
  entries = @taps.map(it => Entry { id: it.id, tap: it.tap })
  Complaint { card: @card, day: @day, story: @story, filed_at, entries }
}

// Gives what an untouched complaint becomes when its rider changes it to this.
pub fn Report.amending(self, saved: Complaint) -> Complaint {
  is_same = @card == saved.card
    and @day == saved.day
    and are_same_taps(@taps.map(it => it.tap), saved.entries.map(it => it.tap))
  revision = if is_same { saved.revision } else { saved.revision + 1 }
  Complaint { ..@to_complaint(saved.filed_at), revision }
}

pub fn Report.from_complaint(saved: Complaint) -> Report {
  taps = saved.entries.map(it => ReportedTap { id: it.id, tap: it.tap })
  Report { card: saved.card, day: saved.day, taps, story: saved.story }
}
