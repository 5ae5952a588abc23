// A rider's own complaints.
import icons { Icon }
import locale
import ../../share/money { pesos_text }
import ../../src/complaints
import ../../src/details { Details }
import ./layout { Shell }
import ./status_badge { StatusBadge }

view MyComplaints() at "/complaints" in Shell {
  live mine = await Server.complaints.mine()

  <title>"My complaints"</title>
  <header>
    <h1>"My complaints"</h1>
    <a class="button primary" href="/complaints/new"><Icon name={icons.plus}/> "New complaint"</a>
  </header>
  if @mine.is_empty() {
    <div class="empty">
      <Icon name={icons.receipt_text}/>
      <h2>"Did a trip cost more than it should?"</h2>
      <p>"Send us that day's taps, and we'll point to the charge that was wrong."</p>
    </div>
  }
  <ul class="tickets">
    for complaint in @mine { <li><Ticket complaint={complaint}/></li> }
  </ul>
}

view Ticket(complaint: Details) {
  <a class="card ticket" href="/complaints/{complaint.id}">
    <span class="date" aria-hidden="true">
      <small>{locale.date(complaint.day, :short_month)}</small>
      "{complaint.day.day}"
    </span>
    <span class="about">
      <strong>{locale.date(complaint.day, :full)}</strong>
      <small class="muted">
        "Card ending {complaint.card.last_four()} · {complaint.entries.size.with_noun("tap", "taps")} · {complaint.id}"
      </small>
    </span>
    if complaint.answer?.outcome is some(:refunded(amount)) {
      <span class="figure success">{pesos_text(amount)}</span>
    }
    <StatusBadge status={complaint.status}/>
  </a>
}
