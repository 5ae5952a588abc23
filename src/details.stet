// A complaint as the page gets it. Its rider may see all of this.
import time
import ../share/card { CardNumber }
import ../share/entries { Entry }
import ../share/outcome { Outcome, Status }
import ../share/replay { MidnightRule, current_midnight_rule }
import ../share/tariff { Tariff }
import ./complaint { Complaint }
import ./state { State }

pub data Answer { outcome: Outcome, note: Text, closed_at: Moment }

// `tariff` and `midnight_rule` are those that apply now, or that the complaint was closed under.
pub data Details {
  key id: Text,
  card: CardNumber,
  day: time.Date,
  story: Text,
  filed_at: Moment,
  status: Status,
  entries: List<Entry>,
  tariff: Tariff?,
  midnight_rule: MidnightRule,
  answer: Answer?,
}

pub fn describe(db: State, id: Str, saved: Complaint) -> Details {
  // Someone who only knows a card's number isn't sent any tap from its records.
  claim if any entry in result.entries { entry.is_added } {
    any entry in saved.entries {
      not entry.is_added and entry.finding is :confirmed | :corrected(_)
    }
  }

  // A closed complaint is shown with the outcome, the fares and the rule that it was closed with.
  claim if saved.closing is some(closing) {
    result.answer?.outcome == closing.outcome
      and result.tariff == closing.tariff
      and result.midnight_rule == closing.midnight_rule
  }

  Details {
    id,
    card: saved.card,
    day: saved.day,
    story: saved.story,
    filed_at: saved.filed_at,
    status: saved.status(),
    entries: saved.current_entries().sorted_by(entry => (entry.tap.place_in_day(), entry.id)),
    tariff: if saved.closing is some(closing) { closing.tariff } else { db.tariff_on(saved.day) },
    midnight_rule: saved.closing?.midnight_rule else current_midnight_rule,
    answer: saved.closing.map(it => Answer {
      outcome: it.outcome,
      note: it.note,
      closed_at: it.closed_at,
    }),
  }
}
