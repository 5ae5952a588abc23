// The screens on which a rider writes a complaint, or changes one.
import drafts
import editing { Draft }
import router
import widgets/toasts
import ../../share/replay { current_midnight_rule }
import ../../src/complaints
import ../../src/fares
import ../../src/report { Report }
import ./layout { Shell }
import ./replay_view { ReplayCard }
import ./report_fields { ReportFields, add_tap }

view NewComplaint() at "/complaints/new" in Shell {
  live earlier = await Server.complaints.mine()

  // Most riders have one card, and being charged twice takes two taps.
  var draft = Draft<Report>.blank().preset((edit report) => {
    if @earlier.first() is some(latest) { report.card.set(latest.card) }
    add_tap(edit report, 1)
    add_tap(edit report, 2)
  })

  <title>"New complaint"</title>
  <hgroup>
    <h1>"New complaint"</h1>
    <p>
      "Tell us about one day on one card. A clerk will check it against the operator's records."
    </p>
  </hgroup>
  <div class="side-by-side">
    <form
      class="card"
      edits={edit @draft}
      key={1}
      on.submit={
        id = await Server.complaints.file(form)
        form.reset()
        toasts.show("Complaint {id} is with the desk.", kind: :success)
        router.push("/complaints/{id}")
      }
    >
      <drafts.Autosave name="new complaint"/>
      <ReportFields report={edit @draft}/>
      <footer><button class="primary">"Send complaint"</button></footer>
    </form>
    <Preview report={@draft}/>
  </div>
}

view ChangeComplaint(id: Text) at "/complaints/{id}/change" in Shell {
  live report = await Server.complaints.report_to_amend(id)
  var draft = Draft.of(@report)

  <title>"Change complaint {id}"</title>
  <hgroup>
    <h1>"Change complaint {id}"</h1>
    <p>"It keeps its place in the queue."</p>
  </hgroup>
  <div class="side-by-side">
    <form
      class="card"
      edits={edit @draft}
      key={id}
      on.submit={
        await Server.complaints.amend(id, form)
        router.push("/complaints/{id}")
      }
    >
      <ReportFields report={edit @draft}/>
      <footer>
        <button class="primary">"Save changes"</button>
        <button type="button" on.click={router.push("/complaints/{id}")}>"Cancel"</button>
      </footer>
    </form>
    <Preview report={@draft}/>
  </div>
}

// Replays the taps as they're typed, with the same code that the server decides by.
view Preview(report: Draft<Report>) {
  live day = report.day.value()
  live taps = report.taps.filter_map(reported => reported.tap.value())
  live reply = Server.fares.on_day(@day)

  if @day is not none and not @taps.is_empty() and @reply is some(tariff) {
    <ReplayCard
      title="If the records agree with you"
      taps={@taps}
      tariff={tariff}
      midnight_rule={current_midnight_rule}
    >
      "This is an estimate from what you've typed so far."
    </ReplayCard>
  } else {
    <p class="empty">"Enter the day and your taps, and we'll show what each should have cost."</p>
  }
}
