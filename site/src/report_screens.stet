// The screen on which a rider writes a complaint.
import editing { Draft }
import router
import widgets/toasts
import ../../src/complaints
import ../../src/report { Report }
import ./layout { Shell }
import ./report_fields { ReportFields, add_tap }

view NewComplaint() at "/complaints/new" in Shell {
  live earlier = await Server.complaints.mine()

  // Most riders have one card, and being charged twice takes two taps.
  var draft = Draft<Report>.blank().preset((edit report) => {
    if @earlier.first() is some(latest) { report.card.set(latest.card) }
    add_tap(edit report, 1)
    add_tap(edit report, 2)
  })

  <title>"New complaint"</title>
  <hgroup>
    <h1>"New complaint"</h1>
    <p>
      "Tell us about one day on one card. A clerk will check it against the operator's records."
    </p>
  </hgroup>
  <form
    class="card"
    edits={edit @draft}
    key={1}
    on.submit={
      id = await Server.complaints.file(form)
      form.reset()
      toasts.show("Complaint {id} is with the desk.", kind: :success)
      router.push("/complaints/{id}")
    }
  >
    <ReportFields report={edit @draft}/>
    <footer><button class="primary">"Send complaint"</button></footer>
  </form>
}
