// Riders and staff work at random on the real server and on a plain desk, which have to agree. The
// request search can't make a clerk's writes, since each says what the clerk saw. This reads that
// first. It also expects every valid request to be accepted, which `State.rules` can't say.
import calls { Edit, ExportCall, Seen }
import random
import extra/data_table { Query }
import server/scenarios { TestClient, kill, start }
import ../share/entries { Entry, Finding }
import ../share/money { Pesos }
import ../share/samples { day, other_card, tap_at, usual_card, usual_tariff }
import ../share/taps { Tap }
import ../share/tariff { Service, Tariff, WindowMinutes }
import ./checks { Comparison, Lookup }
import ./complaints
import ./decisions
import ./desk
import ./details { Details }
import ./fares
import ./helpers { invited, joined, lines_of, loading, report_of, signed_in, taking_back, wanted }
import ./main { play }
import ./plain_desk { PlainComplaint, PlainDesk, PlainLoad, plain_match }
import ./records
import ./refunds
import ./report { Report, ReportedTap }
import ./review { Review }

test "the server agrees with a plain desk" (seed: u16) with scenarios {
  set_time_limit(5m)
  play(() => { _ = work(seed, 60) })
}

// This fails if the random steps stop reaching something.
test "a long workday makes every write, and ends complaints in every way" with scenarios {
  set_time_limit(5m)
  play(() => {
    office = work(1, 1_200)
    expect Action.all.filter(action => not office.accepted.has(action)) == []
    outcomes = office.desk.complaints.filter_map(it => it.outcome)
    expect Set.of(outcomes.map(it => it.status())).size == 6
    expect office.barred_grants > 0 and office.differing_grants > 0 and office.grants_on_records > 0
    expect outcomes.any(it => it is :refunded(amount) and amount > 20_000)
    expect office.screens.any((_, shown) => shown.any(it => it.review.was_taken_back))
  })
}

table Action  | weight: Int {
  file        | 3
  amend       | 2
  withdraw    | 1
  mark        | 12
  confirm_all | 3
  add_tap     | 5
  load        | 3
  take_back   | 1
  match_all   | 4
  accept      | 5
  decline     | 1
  add_fares   | 2
  end_fares   | 1
}

data Person { name: Text, client: TestClient, is_staff: Bool = false }

// A clerk's screen, and the complaints that were open when it was drawn.
data Screen { review: Review, open: List<PlainComplaint> }

type Office {
  rng: random.Rng,
  people: List<Person>,
  supervisor: TestClient,
  desk: PlainDesk = PlainDesk {},
  // What a clerk's screen has shown of each complaint, by its id. The last is how it looks now.
  screens: Map<Text, List<Screen>> = Map(),
  accepted: Set<Action> = Set(),
  // How many grants were refused just for want of a second person.
  barred_grants: Int = 0,
  // And how many because the findings differed from the records.
  differing_grants: Int = 0,
  grants_on_records: Int = 0,
}

fn work(seed: u16, steps: Int) -> Office {
  supervisor = signed_in("admin")
  everyone: List<Person> = [
    Person { name: "ana", client: joined("ana") },
    Person { name: "beto", client: joined("beto") },
    Person { name: "cata", client: invited("cata", :clerk).0, is_staff: true },
    Person { name: "dario", client: invited("dario", :clerk).0, is_staff: true },
    Person { name: "Admin", client: supervisor, is_staff: true },
  ]

  var office = Office { rng: random.new(seed), people: everyone, supervisor }
  actions = Action.all.flat_map(action => List.filled(action.weight, action))
  for _ in 0..steps {
    action = office.pick(actions)
    if office.perform(action) { office.accepted.add(action) }
  }

  kill()
  start([])
  office.compare_everything()
  office
}

// ## Random choices
// There are few of each, so that they often meet, and the times fall on the ends of the windows.

fn Office.pick<T: Copy + Owned>(edit self, choices: [T]) -> T { choices[@rng.below(choices.size)] }

fn Office.rarely(edit self) -> Bool { @rng.below(8) == 0 }

fn Office.any_date(edit self) -> Text { "2027-02-2{4 + @rng.below(3)}" }

fn Office.any_tap(edit self) -> Tap {
  clocks: List<Text> = ["00:39", "01:49", "06:00", "06:40", "07:50", "07:51"]
  (clock, service) = (@pick(clocks), @pick(Service.all))
  amounts: List<Pesos> = [usual_tariff.price(service).transfer, 200, 2900, 3200, 23_200]
  tap_at(clock, service, @pick(amounts))
}

fn Office.any_report(edit self) -> Report {
  count = 1 + @rng.below(3)
  (listed, date, number) =
    (List.filled_by(count, _ => @any_tap()), @any_date(), @pick([usual_card, other_card]))
  report_of(listed, date, number)
}

fn Office.usually(edit self, is_right: fn(Person) -> Bool) -> Person {
  choices = if @rarely() { copy @people } else { @people.filter(is_right) }
  @pick(choices)
}

// ## Steps
// Each returns whether its request was accepted.

fn Person.attempt<T: Owned>(self, call: ExportCall<T>, is_valid: Bool) -> Bool {
  status = @client.post_call(call).status()
  if is_valid { expect status == 200 } else { expect status is 400 | 403 | 404 | 409 }
  is_valid
}

fn Office.perform(edit self, action: Action) -> Bool {
  if action is :add_fares | :end_fares { return @change_fares(action) }
  if action is :file { return @file() }
  if action is :take_back { return @take_back() }
  may_be_closed = @rarely()
  positions = List
    .filled_by(@desk.complaints.size, at => at)
    .filter(at => may_be_closed or @desk.complaints[at].outcome is none)
  if positions.is_empty() {
    _ = @file()
    return false
  }

  at = @pick(positions)
  @compare(at)
  is_accepted = if action is :amend | :withdraw {
    @act_as_rider(action, at)
  } else if action is :load {
    @load(at)
  } else {
    @act_as_clerk(action, at)
  }

  @compare(at)
  is_accepted
}

fn Office.change_fares(edit self, action: Action) -> Bool {
  person = @usually(it => it.name == "Admin")
  first_day = day(@any_date())
  if action is :end_fares {
    periods = @supervisor.send(Server.fares.periods())
    period = periods.first_where(it => it.first_day == first_day) else return false
    if not person.attempt(Server.fares.remove(Seen.of(period)), person.name == "Admin") {
      return false
    }

    _ = @desk.fares.swap_remove(first_day)
  } else {
    windows: List<WindowMinutes> = [39, 40, 110]
    new_fares = Tariff { ..usual_tariff, window_minutes: @pick(windows) }
    is_valid = person.name == "Admin" and not @desk.fares.has(first_day)
    if not person.attempt(Server.fares.add(first_day, new_fares), is_valid) { return false }
    @desk.fares[first_day] = new_fares
  }

  true
}

// Loads a day that's much like this complaint's. The other card is left to be checked by hand.
fn Office.load(edit self, at: Int) -> Bool {
  (about, person) = (copy @desk.complaints[at], @usually(it => it.name == "Admin"))
  var taps = about.entries.filter(_ => not @rarely()).map(it => it.tap)
  if taps.is_empty() or @rng.below(2) == 0 { taps.push(@any_tap()) }
  is_spoiled = @rarely()
  lines = lines_of(taps, "{about.day}") + if is_spoiled { "metro" } else { "" }
  if not person.attempt(loading(lines), person.name == "Admin" and not is_spoiled) { return false }
  @desk.loads.push(PlainLoad { card: usual_card, day: about.day, loaded_by: person.name, taps })
  true
}

// This is usually one of the latest loads, whose complaint may still be open.
fn Office.take_back(edit self) -> Bool {
  count = @desk.loads.size
  if count == 0 { return false }
  position = @rng.below(if @rarely() { count } else { min(count, 3) })
  (at, person) = (count - 1 - position, @usually(it => it.name == "Admin"))
  is_valid = person.name == "Admin" and @desk.loads[at].taken_back_by is none
  if not person.attempt(taking_back(@supervisor, position), is_valid) { return false }
  @desk.loads[at].taken_back_by = person.name
  true
}

fn Office.is_repeat(self, person: Person, report: Report, own_id: Str = "") -> Bool {
  others = @desk.complaints.filter(
    it => it.id != own_id and it.rider == person.name and it.outcome is none
  )
  others.any(it => it.card == report.card and it.day == report.day)
}

fn as_filed(id: Str, person: Person, report: Report) -> PlainComplaint {
  entries = report.taps.map(it => Entry { id: it.id, tap: it.tap })
  PlainComplaint { id, rider: person.name, card: report.card, day: report.day, entries }
}

fn Office.file(edit self) -> Bool {
  (person, report) = (@usually(_ => true), @any_report())
  call = Server.complaints.file(report)
  if @is_repeat(person, report) { return person.attempt(call, false) }
  @desk.complaints.push(as_filed(person.client.send(call), person, report))
  true
}

fn Office.act_as_rider(edit self, action: Action, at: Int) -> Bool {
  was = copy @desk.complaints[at]
  person = @usually(it => it.name == was.rider)
  may_act = person.name == was.rider and was.outcome is none
  if action is :withdraw {
    if not person.attempt(Server.complaints.withdraw(was.id), may_act) { return false }
    @desk.close(at, :withdrawn, person.name)
  } else {
    (report, listed) =
      (@any_report(), was.entries.map(it => ReportedTap { id: it.id, tap: it.tap }))
    change = Edit.of(Report { card: was.card, day: was.day, taps: listed }, report)
    is_valid = may_act and was.checked_by.is_empty() and not @is_repeat(person, report, was.id)
    if not person.attempt(Server.complaints.amend(was.id, change), is_valid) { return false }
    amended = as_filed(was.id, person, report)
    is_same =
      (amended.card, amended.day, amended.listed_taps()) == (was.card, was.day, was.listed_taps())
    @desk.complaints[at] = PlainComplaint { ..amended, changes: was.changes + Int(not is_same) }
  }

  true
}

fn Office.act_as_clerk(edit self, action: Action, at: Int) -> Bool {
  was = copy @desk.complaints[at]
  person = @usually(it => it.is_staff and it.name != was.rider)
  may_act = person.is_staff and person.name != was.rider and was.outcome is none
  shown = copy @screens.get(was.id) else panic("it has just been compared")
  latest = shown[shown.size - 1]
  Screen { review: screen, open } = if @rarely() { @pick(shown) } else { copy latest }
  (seen, current) = (screen.case, latest.review.case)
  may_check = may_act and seen.details == current.details
  may_decide = may_check and seen.proposal == current.proposal and not @desk.has_newcomer(was, open)
  match action {
    :mark => {
      Details { card, day: seen_day, entries: seen_entries, .. } = seen.details
      entry = @pick(seen_entries)
      findings: List<Finding> = [:confirmed, :corrected(@any_tap()), :not_found, :unchecked]
      finding = @pick(findings)
      lookup = Lookup { complaint_id: was.id, card, day: seen_day, entry }
      is_fresh = card == was.card and seen_day == was.day and was.entries.has(entry)
      is_valid = may_act and is_fresh and finding != :corrected(entry.tap)
      if not person.attempt(Server.checks.mark(Seen.of(lookup), finding), is_valid) { return false }
      @desk.complaints[at].mark(entry, finding, person.name)
    }
    :confirm_all => {
      if not person.attempt(Server.checks.confirm_unchecked(Seen.of(seen.details)), may_check) {
        return false
      }

      for entry in was.entries.filter(it => it.finding is :unchecked) {
        @desk.complaints[at].mark(entry, :confirmed, person.name)
      }
    }
    :add_tap => {
      tap = @any_tap()
      call = Server.checks.add_tap(Seen.of(seen.details), tap)
      if not person.attempt(call, may_check and was.has_own_tap_found()) { return false }
      @desk.complaints[at].add(tap, person.name)
    }
    :match_all => {
      looked_at = Comparison { details: seen.details, load_id: screen.records?.load_id else "" }
      call = Server.checks.match_records(Seen.of(looked_at))
      recorded = @desk.records_for(was) else return person.attempt(call, false)
      found = plain_match(was.entries, recorded.taps) else return person.attempt(call, false)
      if not person.attempt(call, may_check and screen.records == latest.review.records) {
        return false
      }

      @desk.complaints[at].replace_findings(found, person.name)
    }
    :accept => {
      call = Server.decisions.accept(Seen.of(seen), "")
      if may_act and @desk.proposal(was) is :differs_from_records { @differing_grants += 1 }
      :close(outcome) = @desk.proposal(was) else return person.attempt(call, false)
      is_barred = @desk.is_barred(was, person.name)
      if may_decide and is_barred { @barred_grants += 1 }
      if not person.attempt(call, may_decide and not is_barred) { return false }
      if outcome is :refunded(_) and @desk.records_for(was) is not none { @grants_on_records += 1 }
      @desk.close(at, outcome, person.name)
    }
    :decline => {
      call = Server.decisions.decline(Seen.of(seen), "No.")
      if not person.attempt(call, may_decide) { return false }
      @desk.close(at, :declined, person.name)
    }
    else => panic("that isn't a clerk's work")
  }

  true
}

// ## Comparing

fn Office.compare(edit self, at: Int) {
  plain = copy @desk.complaints[at]
  real = @supervisor.send(Server.review.one(plain.id))
  details = real.case.details
  expect real.rider == plain.rider and details.card == plain.card and details.day == plain.day
  expect details.entries.sorted_by(it => it.id) == plain.shown_entries()
  expect real.revision == plain.changes
  expect details.tariff == @desk.fares_for(plain)
  expect details.answer?.outcome == plain.outcome and real.closed_by == plain.closed_by
  expect real.history.map(it => it.clerk) == plain.checked_by
  recorded = @desk.records_for(plain)
  expect real.records?.taps == recorded?.taps and real.was_taken_back == @desk.has_notice(plain)
  if plain.outcome is none {
    expect real.case.proposal == @desk.proposal(plain)

    // On their own complaint they read that it's their own, and not that it needs a second person.
    expect real.is_own == (plain.rider == "Admin")
    expect real.must_leave_to_colleague == (not real.is_own and @desk.is_barred(plain, "Admin"))
  }

  tray = if plain.outcome is none { desk.Tray.open } else { :closed }
  listed = @supervisor.send(Server.desk.list(tray, Query { search: plain.id })).rows
  expect listed.map(it => it.needs_second_person) == [@desk.proposes_large_refund(plain)]
  expect listed[0].has_records == (recorded is not none)
  open = @desk.complaints.filter(it => it.outcome is none)
  @screens.get_or_insert(plain.id, []).push(Screen { review: real, open })
}

fn Office.compare_everything(edit self) {
  for at in 0..@desk.complaints.size { @compare(at) }
  for person in @people {
    own = @desk.complaints.filter(it => it.rider == person.name)
    listed = person.client.send(Server.complaints.mine())
    expect listed.map(it => it.id) == own.map(it => it.id).reversed()
    expect listed.all(it => @screens.get(it.id)?.last()?.review.case.details == it)
  }

  expect @supervisor.send(Server.records.loads()).map(it => (it.taps, it.taken_back?.by))
    == @desk.loads.reversed().map(it => (it.taps.size, it.taken_back_by))

  lacking = @desk.complaints.filter(it => it.outcome is none and @desk.records_for(it) is none)
  expect wanted(@supervisor)[1..].sorted()
    == Set.of(lacking.map(it => Text("{it.card},{it.day}"))).keys().sorted()

  paid = @supervisor.send(Server.refunds.in_month(none)).refunds
  expect paid.size == @desk.complaints.count(it => it.outcome is some(:refunded(_)))
  for plain in @desk.complaints {
    some(:refunded(amount)) = plain.outcome else continue
    lines = paid.filter(it => it.card == plain.card and it.day == plain.day)
    expect lines.map(it => (it.complaint_id, it.amount)) == [(plain.id, amount)]
  }
}
