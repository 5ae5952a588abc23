// The steps that scenes share. A helper that only one file needs is in that file, the sample values
// are in share/samples.tests, and main.tests starts the server.
//
// `Server.FILE.NAME(…)` makes the call that the page would. A client's `send` sends it and returns
// the result, or fails as it would on the page. `post_call` returns the whole reply.
import calls { Edit, ExportCall, Seen }
import test_tabs { BrowserTab, css, open_tab }
import extra/data_table { Query }
import server/scenarios {
  Checkpoint, Reply, TestClient, anonymous, as_user, becomes_true, checkpoint, last_as_reply, wait,
}
import ../share/card { CardNumber }
import ../share/entries { Entry }
import ../share/outcome { Outcome }
import ../share/samples { day, first_day_of_fares, morning, usual_card, usual_day, usual_tariff }
import ../share/taps { Tap, clock_text }
import ../share/tariff { Price, Tariff }
import ./account
import ./checks { Comparison, Lookup }
import ./complaints
import ./decisions { Case }
import ./desk
import ./details { Details }
import ./fares
import ./people
import ./records
import ./report { Report, ReportedTap }
import ./reset
import ./review
import ./roles { Role }

// ## People

pub fn joined(name: Str) -> TestClient {
  since = checkpoint()
  _ = post_join(name, none)
  as_user(name).with_login(post_join(name, mailed_code(name, since)))
}

pub fn post_join(name: Str, code: Text?) -> Reply {
  anonymous().post_call(Server.account.join(name, "{name}@example.com", "a-password", code))
}

// Returns someone whom the first supervisor has invited, and their account's id.
pub fn invited(name: Str, role: Role = :rider, shown_as: Str? = none) -> (TestClient, Text) {
  (admin, since) = (signed_in("admin"), checkpoint())
  admin.send(Server.people.invite(shown_as else name, "{name}@example.com", role))
  anonymous().send(Server.reset.set_password(mailed_code(name, since), "a-password"))
  (signed_in(name), id_of(admin, name))
}

pub fn id_of(staff: TestClient, name: Str) -> Text {
  everyone = staff.send(Server.people.list())
  copy (everyone.first_where(it => it.email == "{name}@example.com") else panic("not listed")).id
}

// The settings in `play` add an admin, who is `signed_in("admin")`.
pub fn signed_in(name: Str) -> TestClient {
  signing_in = Server.account.sign_in("{name}@example.com", "a-password")
  as_user(name).with_login(anonymous().post_call(signing_in))
}

// Returns a visitor's tab, once they've filled in the form and entered the code.
pub fn create_account(name: Str) -> BrowserTab {
  (tab, since) = (open_tab("/", browser: name), checkpoint())
  tab.click("Create an account")
  tab.type("Email", "{name}@example.com")
  tab.type("Name", name)
  tab.type("Password", "a-password")
  tab.click("Join")
  tab.type("Code", mailed_code(name, since))
  tab.click("Join")
  tab
}

pub fn sign_in_by_form(tab: BrowserTab, name: Str, password: Str) {
  tab.type("Email", "{name}@example.com")
  tab.type("Password", password)
  tab.click("Sign in")
}

// Returns the code in the newest mail to them, which starts with that or with a link that ends in
// it.
pub fn mailed_code(name: Str, since: Checkpoint) -> Text {
  to_them: Text = "MAIL {name.lower_ascii()}@example.com"
  expect becomes_true(20s, () => not since.outgoing_calls(to_them).is_empty())
  line = copy last_as_reply(since.outgoing_calls(to_them)).body.lines()[0]
  Text(line.cut('#').1 else line)
}

// They change their password on another device, and the changes come before they sign in again.
pub fn while_signed_out(tab: BrowserTab, name: Str, make_changes: fn()) {
  signed_in(name).send(Server.account.change_password("a-password", "a-password"))
  wait(15s)
  expect tab.is_visible("Your session has ended.")
  make_changes()
  wait(15s)
  sign_in_by_form(tab, name, "a-password")
  wait(15s)
}

// ## Setting up a desk

// Puts these fares in force, and returns the supervisor.
pub fn set_fares(tariff: Tariff = usual_tariff) -> TestClient {
  supervisor = signed_in("admin")
  supervisor.send(Server.fares.add(day(first_day_of_fares), tariff))
  supervisor
}

// The same, and returns a clerk and a rider too: Admin, Cata and Ana.
pub fn open_desk(tariff: Tariff = usual_tariff) -> (TestClient, TestClient, TestClient) {
  (set_fares(tariff), invited("cata", :clerk).0, joined("ana"))
}

pub fn shorten_window(supervisor: TestClient) {
  correct_usual_fares(supervisor, Tariff { ..usual_tariff, window_minutes: 90 })
}

pub fn make_zonal_transfers_free(supervisor: TestClient) {
  correct_usual_fares(supervisor, Tariff {
    ..usual_tariff,
    zonal: Price { full: 2900, transfer: 0 },
  })
}

fn correct_usual_fares(supervisor: TestClient, tariff: Tariff) {
  _ = supervisor.send(Server.fares.correct(day(first_day_of_fares), Edit.of(usual_tariff, tariff)))
}

// ## Complaining

pub fn report_of(taps: [Tap], date: Str = usual_day, card: CardNumber = usual_card) -> Report {
  Report {
    card,
    day: day(date),
    taps: List.filled_by(taps.size, id => ReportedTap { id, tap: taps[id] }),
  }
}

// Files a complaint, and returns its id.
pub fn complain(
  rider: TestClient,
  taps: [Tap],
  date: Str = usual_day,
  card: CardNumber = usual_card,
) -> Text {
  rider.send(Server.complaints.file(report_of(taps, date, card)))
}

// Moves the usual complaint to the day before.
pub fn change_of_day() -> Edit<Report> {
  Edit.of(report_of(morning()), report_of(morning(), "2026-03-03"))
}

// Gives an open page time to show the change.
pub fn amend_to(rider: TestClient, id: Str, report: Report) {
  was = rider.send(Server.complaints.report_to_amend(id))
  _ = rider.send(Server.complaints.amend(id, Edit.of(was, report)))
  wait(15s)
}

// ## Checking

pub fn details_of(clerk: TestClient, id: Str) -> Details {
  clerk.send(Server.review.one(id)).case.details
}

// `position` counts the complaint's taps in time order, from 0.
pub fn look_up(clerk: TestClient, id: Str, position: Int) -> Seen<Lookup> {
  Details { card, day, entries, .. } = details_of(clerk, id)
  Seen.of(Lookup { complaint_id: id, card, day, entry: entries[position] })
}

pub fn confirm_all(clerk: TestClient, id: Str) {
  clerk.send(Server.checks.confirm_unchecked(Seen.of(details_of(clerk, id))))
}

pub fn comparison(clerk: TestClient, id: Str) -> Seen<Comparison> {
  shown = clerk.send(Server.review.one(id))
  Seen.of(Comparison { details: shown.case.details, load_id: shown.records?.load_id else "" })
}

pub fn press_match(clerk: TestClient, id: Str) {
  clerk.send(Server.checks.match_records(comparison(clerk, id)))
}

pub fn findings(clerk: TestClient, id: Str) -> Text {
  details_of(clerk, id).entries.map(in_words).join(", ")
}

pub fn in_words(entry: Entry) -> Text {
  clock = clock_text(entry.tap.minute())
  match entry.finding {
    :confirmed if entry.is_added => "{clock} added"
    :confirmed => "{clock} confirmed"
    :corrected(tap) => "{clock} to {clock_text(tap.minute())}"
    :not_found => "{clock} not found"
    :unchecked => "{clock} unchecked"
  }
}

// ## Deciding

pub fn seen_case(clerk: TestClient, id: Str) -> Seen<Case> {
  Seen.of(clerk.send(Server.review.one(id)).case)
}

// Confirms every tap, and gives the call that would accept what's then proposed.
pub fn ready_to_accept(clerk: TestClient, id: Str) -> ExportCall<()> {
  confirm_all(clerk, id)
  Server.decisions.accept(seen_case(clerk, id), "")
}

pub fn outcome_of(clerk: TestClient, id: Str) -> Outcome? { details_of(clerk, id).answer?.outcome }

// Confirms every tap, and accepts what's proposed.
pub fn settle(clerk: TestClient, id: Str) -> Outcome {
  clerk.send(ready_to_accept(clerk, id))
  outcome_of(clerk, id) else panic("it has just been closed")
}

// ## The operator's records

// Writes these taps as the operator would.
pub fn lines_of(taps: [Tap], date: Str = usual_day, card: CardNumber = usual_card) -> Text {
  taps
    .map(it => "{Str(card)},{date},{clock_text(it.minute())},{it.service.name},{it.charged}\n")
    .join("")
}

pub fn with_heading(lines: Str) -> Text { "Card,Day,Time,Service,Charged\n{lines}" }

pub fn loading(lines: Str) -> ExportCall<()> { loading_file(with_heading(lines)) }

pub fn loading_file(text: Str) -> ExportCall<()> {
  Server.records.load(calls.Upload {
    client_file_name: "taps.csv",
    client_content_type: "text/csv",
    bytes: text.bytes,
  })
}

pub fn load_day(
  supervisor: TestClient,
  taps: [Tap],
  date: Str = usual_day,
  card: CardNumber = usual_card,
) {
  supervisor.send(loading(lines_of(taps, date, card)))
}

// `position` counts down the list, from the newest load at 0.
pub fn taking_back(staff: TestClient, position: Int = 0) -> ExportCall<()> {
  Server.records.take_back(staff.send(Server.records.loads())[position].id)
}

// Gives the taps that stand beside a complaint as its records.
pub fn recorded(clerk: TestClient, id: Str) -> List<Tap> {
  clerk.send(Server.review.one(id)).records?.taps else []
}

// Whether each complaint in the open list is marked "Has records".
pub fn marks(clerk: TestClient) -> List<Bool> {
  clerk.send(Server.desk.list(:open, Query {})).rows.map(it => it.has_records)
}

// Gives the lines of the download for the operator.
pub fn wanted(staff: TestClient) -> List<Text> {
  staff.get("/downloads/records").body.lines().map(line => Text(line))
}

// ## The page

// These are written out, so that a slip in the page's own wording is noticed.
pub const match_button = "Match with the records"
pub const differing = "These findings differ from the records"

pub fn type_price(tab: BrowserTab, service: Str, full: Str, transfer: Str) {
  tab.type("{service} full fare", full)
  tab.type("{service} transfer", transfer)
}

pub fn type_tap(tab: BrowserTab, name: Str, clock: Str, service: Str, amount: Str) {
  tab.type("{name} time", clock)
  tab.type("{name} service", service)
  tab.type("{name} amount", amount)
}

// Columns count from 1.
pub fn column_texts(tab: BrowserTab, number: Int) -> List<Text> {
  tab.texts(css("tbody td:nth-child({number})"))
}

// Gives the rows of the replay's table.
pub fn charges(tab: BrowserTab) -> List<Text> {
  tab.texts(css(".charges tbody td")).chunks(5).map(cells => cells.join(" | "))
}

pub fn after_matching(clerk: TestClient, id: Str) -> BrowserTab {
  tab = clerk.open_tab("/desk/{id}")
  tab.click(match_button)
  tab
}

// Presses Grant, and returns what the clerk is told if that stops them.
pub fn press_grant(tab: BrowserTab, amount: Str = "$3,000") -> Text? {
  tab.click("Grant {amount}")
  if tab.texts(css("header .badge")) == ["Refunded"] { return none }
  tab.texts(css("[role=alert]")).join(" ")
}
