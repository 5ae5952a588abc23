// A clerk compares a complaint's taps with the operator's records.
import calls { Seen }
import time
import server/backend { Staff, Tx }
import server/private_rows { Private }
import ../share/card { CardNumber }
import ../share/entries { Entry, Finding, unused_id }
import ../share/taps { Tap }
import ./access
import ./complaint { Check, Complaint, is_clerks_change, is_signed, max_entries }
import ./details { Details, describe }
import ./matching { matched }
import ./report { check_has_happened }
import ./state { State }

// What a clerk looked up. It has the card and the day, since the rider may change those meanwhile.
pub data Lookup { complaint_id: Text, card: CardNumber, day: time.Date, entry: Entry }

export mutation mark(
  staff: Staff,
  edit db: State,
  edit tx: Tx,
  seen: Seen<Lookup>,
  finding: Finding,
) {
  id = seen.value.complaint_id
  var (rider_id, saved) = access.complaint_to_handle(db, staff, tx, id)
  at = saved.entries.find_where(it => it.id == seen.value.entry.id)
    else fail calls.invalid("That tap has been taken off the complaint.")
  entry = copy saved.entries[at]
  seen.check_unchanged(Lookup { complaint_id: id, card: saved.card, day: saved.day, entry })
  if finding is :corrected(tap) {
    if tap == entry.tap {
      fail calls.invalid("That's just what the rider reported, so confirm it instead.")
    }

    check_has_happened(saved.day, tap, tx.now)
  }

  record(edit saved, tx, at, finding)

  // A tap that a clerk added goes once it's no longer confirmed.
  if entry.is_added and finding is :unchecked | :not_found { saved.entries.remove(at) }
  db.complaints.put(id, Private(rider_id, saved))
}

export mutation confirm_unchecked(staff: Staff, edit db: State, edit tx: Tx, seen: Seen<Details>) {
  id = seen.value.id
  var (rider_id, saved) = access.complaint_to_handle(db, staff, tx, id)
  seen.check_unchanged(describe(db, id, saved))
  spec was = saved
  for at in 0..saved.entries.size {
    invariant saved.closing is none
    invariant is_clerks_change(was, saved)
    invariant is_signed(was, saved, tx.user_id, tx.now)

    if saved.entries[at].finding is :unchecked { record(edit saved, tx, at, :confirmed) }
  }

  db.complaints.put(id, Private(rider_id, saved))
}

// Without `seen`, two clerks could each add the same tap, which would look like a double charge.
export mutation add_tap(staff: Staff, edit db: State, edit tx: Tx, seen: Seen<Details>, tap: Tap) {
  id = seen.value.id
  var (rider_id, saved) = access.complaint_to_handle(db, staff, tx, id)
  seen.check_unchanged(describe(db, id, saved))
  check_has_happened(saved.day, tap, tx.now)
  if saved.entries.size >= max_entries {
    fail calls.invalid("A complaint holds at most {max_entries} taps.")
  }

  // The rider will see this tap, and someone who only knows the card's number mustn't.
  if not saved.is_borne_out() {
    fail calls.invalid("Confirm one of the rider's own taps first.")
  }

  saved.entries.push(Entry { id: unused_id(saved.entries), tap, is_added: true })
  record(edit saved, tx, saved.entries.size - 1, :confirmed)
  db.complaints.put(id, Private(rider_id, saved))
}

// What a clerk saw before matching: the complaint, and which load its records came from.
pub data Comparison { details: Details, load_id: Text }

export mutation match_records(staff: Staff, edit db: State, edit tx: Tx, seen: Seen<Comparison>) {
  id = seen.value.details.id
  var (rider_id, saved) = access.complaint_to_handle(db, staff, tx, id)
  records = access.records_of(db, staff, rider_id, saved)
    else fail calls.invalid("This complaint has no records, so check it by hand.")
  seen.check_unchanged(
    Comparison { details: describe(db, id, saved), load_id: records.load_id },
    message: "This complaint or its records have changed since you looked. Compare them again.",
  )

  found = matched(saved.entries, records.taps) catch mismatch {
    fail calls.invalid(match mismatch {
      :too_few_found(sure, listed) => "Too few taps match the records ({sure} of {listed}), so this may be a stranger guessing. Check it by hand."
      :too_many_taps(total) =>
        "Matching would make {total} taps, and a complaint holds at most {max_entries}."
    })
  }

  replace_findings(edit saved, tx, found)
  db.complaints.put(id, Private(rider_id, saved))
}

// Even a finding that hasn't changed is recorded afresh, which makes it this clerk's.
fn replace_findings(edit saved: Complaint, tx: Tx, found: [Entry]) {
  proved require saved.closing is none
  proved require every entry in saved.entries {
    entry.is_added or any it in found { it.id == entry.id }
  }

  claim is_signed(old saved, saved, tx.user_id, tx.now)
  claim identical(saved, Complaint { ..old saved, entries: found, history: saved.history })

  taken_off = saved.entries.filter(it => it.is_added and not found.has(it))
  checked = taken_off.map(it => Entry { ..it, finding: :unchecked }) + found
  saved.history += checked.map(entry => Check { entry, checked_by: tx.user_id, checked_at: tx.now })
  saved.entries = found
}

// Saves what was found for the entry at this position, and who checked it.
fn record(edit saved: Complaint, tx: Tx, at: Int, finding: Finding) {
  saved.entries[at].finding = finding
  saved.history.push(Check { entry: saved.entries[at], checked_by: tx.user_id, checked_at: tx.now })
}
