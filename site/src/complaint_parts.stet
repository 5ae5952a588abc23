// The parts of a complaint that both its rider and the desk see.
import locale
import ../../src/details { Details }
import ./status_badge { StatusBadge }

// The children are the screen's buttons.
pub view ComplaintHeader(complaint: Details, children: view()) {
  <title>"Complaint {complaint.id}"</title>
  <header>
    <hgroup>
      <h1>{locale.date(complaint.day, :full)}</h1>
      <p class="row">
        <StatusBadge status={complaint.status}/>
        <span>"Card " <strong class="card-number">"{complaint.card}"</strong></span>
        <span>"Complaint {complaint.id}"</span>
      </p>
    </hgroup>
    children()
  </header>
}
