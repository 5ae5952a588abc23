// The parts of a complaint that both its rider and the desk see.
import avatar { Avatar }
import locale
import widgets/relative_time { RelativeTime }
import ../../share/bogota
import ../../share/entries { Entry }
import ../../share/money { pesos_text }
import ../../share/taps { Tap, clock_text }
import ../../src/details { Answer, Details }
import ./service_tag { TapTag }
import ./status_badge { StatusBadge }

// The children are the screen's buttons.
pub view ComplaintHeader(complaint: Details, children: view()) {
  <title>"Complaint {complaint.id}"</title>
  <header>
    <hgroup>
      <h1>{locale.date(complaint.day, :full)}</h1>
      <p class="row">
        <StatusBadge status={complaint.status}/>
        <span>"Card " <strong class="card-number">"{complaint.card}"</strong></span>
        <span>"Complaint {complaint.id}"</span>
      </p>
    </hgroup>
    children()
  </header>
}

pub view AnswerCard(answer: Answer, closed_by: Text? = none) {
  <div class="card stack verdict" class.refund={answer.outcome is :refunded(_)}>
    <h2>{answer.outcome.status().label}</h2>
    if answer.outcome is :refunded(amount) { <p class="amount">{pesos_text(amount)}</p> }
    <p>{answer.outcome.explanation()}</p>
    if not answer.note.is_blank() { <blockquote class="written">{answer.note}</blockquote> }
    <small class="muted person">
      "Closed on {locale.date(bogota.date(answer.closed_at))}"
      if closed_by is some(name) { " by {name}" }
    </small>
  </div>
}

pub view Story(complaint: Details, rider: Text) {
  <div class="card stack">
    <div class="row">
      <Avatar name={rider}/>
      <div>
        <strong class="person">{rider}</strong>
        <div class="muted">"Sent " <RelativeTime at={complaint.filed_at} is_past={true}/></div>
      </div>
    </div>
    if not complaint.story.is_blank() { <blockquote class="written">{complaint.story}</blockquote> }
  </div>
}

pub fn tap_name(tap: Tap) -> Text {
  "the {clock_text(tap.minute())} {tap.service.label.lower_ascii()}"
}

// A tap and what was found about it. The children are its buttons.
pub view EntryLine(entry: Entry, children: view()) {
  <li class="entry">
    <div class="entry-taps">
      <ChargedTap tap={entry.tap} is_struck={entry.finding is :not_found | :corrected(_)}/>
      if entry.finding is :corrected(recorded) { <ChargedTap tap={recorded} is_struck={false}/> }
    </div>
    match entry.finding {
      :unchecked => <span class="status finding">"Not checked"</span>
      :confirmed if entry.is_added => <span class="status success finding">
        "Added from the records"
      </span>
      :confirmed => <span class="status success finding">"Confirmed"</span>
      :corrected(_) => <span class="status warning finding">"Corrected"</span>
      :not_found => <span class="status danger finding">"Not in the records"</span>
    }
    children()
  </li>
}

view ChargedTap(tap: Tap, is_struck: Bool) {
  <p class="charged-tap" class.struck={is_struck}>
    <TapTag tap={tap}/> " " <span class="number">{pesos_text(Int(tap.charged))}</span>
  </p>
}
