// One complaint, as its rider sees it.
import ../../src/complaints
import ../../src/details { Details }
import ./complaint_parts { ComplaintHeader }
import ./layout { Shell }
import ./replay_view { ReplayCard }

view ComplaintScreen(id: Text) at "/complaints/{id}" in Shell {
  live complaint = await Server.complaints.one(id)

  <ComplaintHeader complaint={@complaint}/>
  <Estimate complaint={@complaint}/>
}

// Until a tap is checked, the rider's own account of it stands in for the records.
view Estimate(complaint: Details) {
  live taps = complaint.entries.filter_map(it => if it.finding is :unchecked {
    some(it.tap)
  } else {
    it.confirmed_tap()
  })

  <ReplayCard title="If the records agree with you" taps={@taps} tariff={complaint.tariff}>
    "This is an estimate until a clerk has checked each tap."
  </ReplayCard>
}
