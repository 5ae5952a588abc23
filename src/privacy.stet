// Proves that riders see only their own complaints. Each function makes one call on two desks that
// look alike to a rider, and shows that both give the same reply or refusal. None of this is run.
// Add a function for each new export that reads the store and doesn't take `Staff`.
import calls { Edit }
import time
import server/backend { Now, Tx, User }
import ./access
import ./account
import ./complaint { Check, Closing, Complaint }
import ./complaints { Filing }
import ./details { describe }
import ./fares
import ./report { Report }
import ./state { State }

// The desks agree on the fares, and on this rider's name and complaints. Anything else may differ:
// whether others have complained, what they said, which days have been refunded, and which of the
// operator's records are loaded.
spec fn look_alike(user: User, here: State, there: State) -> Bool {
  identical(here.tariffs, there.tariffs)
    and here.names.row(user.id) == there.names.row(user.id)
    and every id: Text {
      if here.complaints.row(id)?.owner == user.id or there.complaints.row(id)?.owner == user.id {
        identical(here.complaints.row(id), there.complaints.row(id))
      }
    }
}

type Reply<T, E> = sent(T) | refused(E)

fn reply<T, E>(call: fn() -> T fails E) -> Reply<T, E> {
  :sent(call() catch refusal { return :refused(refusal) })
}

// ## Queries

pub fn listing_reveals_nothing(user: User, here: State, there: State) -> ProofOnly<Bool>
    fails nothing {
  proved require look_alike(user, here, there)
  claim result

  proof lists_agree(user, here, there)
  first = reply(() => complaints.mine(user, here))
  second = reply(() => complaints.mine(user, there))
  proof_only(identical(first, second))
}

pub fn opening_reveals_nothing(user: User, here: State, there: State, id: Text) -> ProofOnly<Bool>
    fails nothing {
  proved require look_alike(user, here, there)
  claim result

  first = reply(() => complaints.one(user, here, id))
  second = reply(() => complaints.one(user, there, id))
  proof_only(identical(first, second))
}

pub fn opening_to_amend_reveals_nothing(
  user: User,
  here: State,
  there: State,
  id: Text,
) -> ProofOnly<Bool> fails nothing {
  proved require look_alike(user, here, there)
  claim result

  first = reply(() => complaints.report_to_amend(user, here, id))
  second = reply(() => complaints.report_to_amend(user, there, id))
  proof_only(identical(first, second))
}

pub fn profile_reveals_nothing(user: User, here: State, there: State) -> ProofOnly<Bool>
    fails nothing {
  proved require look_alike(user, here, there)
  claim result

  first = reply(() => account.me(user, here))
  second = reply(() => account.me(user, there))
  proof_only(identical(first, second))
}

pub fn days_fares_reveal_nothing(
  user: User,
  here: State,
  there: State,
  day: time.Date?,
) -> ProofOnly<Bool> fails nothing {
  proved require look_alike(user, here, there)
  claim result

  first = reply(() => fares.on_day(here, day))
  second = reply(() => fares.on_day(there, day))
  proof_only(identical(first, second))
}

pub fn fare_periods_reveal_nothing(
  user: User,
  here: State,
  there: State,
  now: Now,
) -> ProofOnly<Bool> fails nothing {
  proved require look_alike(user, here, there)
  claim result

  first = reply(() => fares.periods(here, now))
  second = reply(() => fares.periods(there, now))
  proof_only(identical(first, second))
}

// ## Mutations

// These leave the desks alike too, so a later query can't find anything that they've copied.

// This leaves out a clash between a random new id and someone else's.
pub fn filing_reveals_nothing(
  user: User,
  edit here: State,
  edit there: State,
  edit tx: Tx,
  filing: Filing,
) -> ProofOnly<Bool> fails nothing {
  proved require look_alike(user, here, there)
  proved require every id in filing.ids { here.complaints.has(id) == there.complaints.has(id) }
  claim result

  proof lists_agree(user, here, there)
  first = reply(() => filing.save(user, edit here, edit tx))
  second = reply(() => filing.save(user, edit there, edit tx))
  proof_only(identical(first, second) and look_alike(user, here, there))
}

pub fn amending_reveals_nothing(
  user: User,
  edit here: State,
  edit there: State,
  edit tx: Tx,
  id: Text,
  change: Edit<Report>,
) -> ProofOnly<Bool> fails nothing {
  proved require look_alike(user, here, there)
  claim result

  proof lists_agree(user, here, there)
  first = reply(() => complaints.amend(user, edit here, edit tx, id, change))
  second = reply(() => complaints.amend(user, edit there, edit tx, id, change))
  proof_only(identical(first, second) and look_alike(user, here, there))
}

pub fn withdrawing_reveals_nothing(
  user: User,
  edit here: State,
  edit there: State,
  edit tx: Tx,
  id: Text,
) -> ProofOnly<Bool> fails nothing {
  proved require look_alike(user, here, there)
  claim result

  first = reply(() => complaints.withdraw(user, edit here, edit tx, id))
  second = reply(() => complaints.withdraw(user, edit there, edit tx, id))
  proof_only(identical(first, second) and look_alike(user, here, there))
}

// ## Which clerk handled a complaint

// A rider is sent the same, whoever made each check and whoever decided.
pub proof fn clerks_stay_unnamed(
  db: State,
  id: Str,
  saved: Complaint,
  history: List<Check>,
  closed_by: Text,
) {
  require history.size == saved.history.size

  spec closing = saved.closing.map(it => Closing { ..it, closed_by })
  claim identical(
    describe(db, id, saved),
    describe(db, id, Complaint { ..saved, history, closing }),
  )
}

// ## A rider's list

// It has all of their complaints, and no others.
pub proof fn lists_just_their_own(db: State, user: User) {
  require access.own_complaints(db, user) returns _

  spec found = access.own_complaints(db, user)
  claim every (id, saved) in found {
    db.complaints.row(id) is some(row) and identical(access.read_as_rider(user, row), some(saved))
  }

  claim every id: Text {
    if db.complaints.row(id)?.owner == user.id {
      any it in found { it.0 == id }
    }
  }
}

// Both desks give the same list, since each has the same ids, in order.
proof fn lists_agree(user: User, here: State, there: State) {
  require look_alike(user, here, there)
  claim if access.own_complaints(here, user) returns first
      and access.own_complaints(there, user) returns second {
    identical(first, second)
  }

  if access.own_complaints(here, user) returns first
      and access.own_complaints(there, user) returns second {
    lists_just_their_own(here, user)
    lists_just_their_own(there, user)
    same_members_sorted(first.map(it => it.0), second.map(it => it.0), (a, b) => a < b)
  }
}
