// One complaint, as its rider sees it.
import ../../src/complaints
import ../../src/details { Details }
import ./complaint_parts { ComplaintHeader }
import ./layout { Shell }
import ./replay_view { Replay }

view ComplaintScreen(id: Text) at "/complaints/{id}" in Shell {
  live complaint = await Server.complaints.one(id)

  <ComplaintHeader complaint={@complaint}/>
  <Estimate complaint={@complaint}/>
}

// Until a tap is checked, the rider's own account of it stands in for the records.
view Estimate(complaint: Details) {
  live taps = complaint.entries.filter_map(it => if it.finding is :unchecked {
    some(it.tap)
  } else {
    it.confirmed_tap()
  })

  <div class="card stack">
    <hgroup>
      <h2>"If the records agree with you"</h2>
      <p>"This is an estimate until a clerk has checked each tap."</p>
    </hgroup>
    if complaint.tariff is some(tariff) {
      <Replay taps={@taps} tariff={tariff}/>
    } else {
      <p class="empty">"The desk hasn't entered that day's fares yet."</p>
    }
  </div>
}
