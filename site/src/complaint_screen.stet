// One complaint, as its rider sees it.
import widgets/dialog
import ../../share/entries { confirmed_taps, count_unchecked }
import ../../src/account
import ../../src/complaints
import ../../src/details { Details }
import ./complaint_parts { AnswerCard, ComplaintHeader, EntryLine, Story }
import ./layout { Shell }
import ./replay_view { ReplayCard }

view ComplaintScreen(id: Text) at "/complaints/{id}" in Shell {
  live complaint = await Server.complaints.one(id)
  live me = await Server.account.me()

  <ComplaintHeader complaint={@complaint}>
    if @complaint.status is :waiting {
      <a class="button" href="/complaints/{id}/change">"Change"</a>
    }
    if @complaint.answer is none {
      <button on.click={await withdraw(id)}>"Withdraw…"</button>
    }
  </ComplaintHeader>
  <div class="with-aside aside-first">
    <aside class="stack">
      if @complaint.answer is some(answer) {
        <AnswerCard answer={answer}/>
      } else {
        <Progress complaint={@complaint}/>
      }
      <Story complaint={@complaint} rider={@me.name}/>
    </aside>
    <div class="stack">
      // After any other outcome, a replay would suggest money that isn't coming.
      if @complaint.answer is none {
        <Estimate complaint={@complaint}/>
      } else if @complaint.status is :refunded | :nothing_owed {
        <ReplayCard
          title="How we worked it out"
          taps={confirmed_taps(@complaint.entries)}
          tariff={@complaint.tariff}
          midnight_rule={@complaint.midnight_rule}
        >
          "Your confirmed taps, in time order, under that day's fares."
        </ReplayCard>
      }
      <div class="card stack">
        <h2>"Your taps"</h2>
        <ul class="list">
          for entry in @complaint.entries { <EntryLine entry={entry}/> }
        </ul>
      </div>
    </div>
  </div>
}

fn withdraw(id: Text) {
  detail = "The desk will stop working on it. You can still send another about the same day."
  if await dialog.confirm(
    "Withdraw this complaint?",
    detail: detail,
    accept: "Withdraw",
    is_destructive: true,
  ) {
    await Server.complaints.withdraw(id)
  }
}

view Progress(complaint: Details) {
  live total = complaint.entries.size
  live done = @total - count_unchecked(complaint.entries)

  <div class="card stack verdict">
    <h2>
      if complaint.status is :waiting { "Waiting for a clerk" } else { "A clerk is checking it" }
    </h2>
    <progress aria-label="Taps checked" value={@done} max={@total}></progress>
    <p class="muted">"{@done} of {@total.with_noun("tap", "taps")} checked"</p>
  </div>
}

// Until a tap is checked, the rider's own account of it stands in for the records.
view Estimate(complaint: Details) {
  live taps = complaint.entries.filter_map(it => if it.finding is :unchecked {
    some(it.tap)
  } else {
    it.confirmed_tap()
  })

  live is_checked = count_unchecked(complaint.entries) == 0

  <ReplayCard
    title={if @is_checked { "Your taps as checked" } else { "If the records agree with you" }}
    taps={@taps}
    tariff={complaint.tariff}
    midnight_rule={complaint.midnight_rule}
  >
    if @is_checked {
      "Every tap has been checked. The desk has yet to decide."
    } else {
      "This is an estimate until a clerk has checked each tap."
    }
  </ReplayCard>
}
