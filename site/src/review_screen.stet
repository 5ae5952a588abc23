// One complaint, as a clerk works on it.
import icons { Icon }
import widgets/relative_time { RelativeTime }
import ../../share/entries { Entry, confirmed_taps, count_unchecked }
import ../../src/details { Details }
import ../../src/review { SameDayListing, Review }
import ./checklist { Checklist }
import ./complaint_parts { AnswerCard, ComplaintHeader, Story, tap_name }
import ./decision_card { DecisionCard }
import ./double_press { GuardedArea }
import ./layout { Shell }
import ./replay_view { ReplayCard }
import ./status_badge { StatusBadge }
import ./stops { stopping }

view ReviewScreen(id: Text) at "/desk/{id}" in Shell {
  live review = await Server.review.one(id)
  live complaint = @review.case.details
  live stops = stopping(() => @review)

  <ComplaintHeader complaint={@complaint}>
    if @complaint.answer is not none and @review.next_id is some(next_id) {
      <a class="button primary" href="/desk/{next_id}">
        "Next complaint" <Icon name={icons.arrow_right}/>
      </a>
    }
  </ComplaintHeader>
  <GuardedArea class="with-aside" guard={@stops.guard}>
    <div class="stack">
      <Checklist
        key={id}
        complaint={@complaint}
        records={@review.records}
        was_taken_back={@review.was_taken_back}
        may_check={@complaint.answer is none and not @review.is_own}
        stops={@stops}
      />
      <ConfirmedReplay complaint={@complaint}/>
    </div>
    <aside class="stack">
      if @complaint.answer is some(answer) {
        <AnswerCard answer={answer} closed_by={@review.closed_by}/>
      } else {
        <DecisionCard review={@review} stops={@stops}/>
      }
      if not @review.related.is_empty() { <SameDayList related={@review.related}/> }
      <Story complaint={@complaint} rider={@review.rider}/>
      if not @review.history.is_empty() { <History review={@review}/> }
    </aside>
  </GuardedArea>
}

view ConfirmedReplay(complaint: Details) {
  <ReplayCard
    title="Replay"
    taps={confirmed_taps(complaint.entries)}
    tariff={complaint.tariff}
    midnight_rule={complaint.midnight_rule}
  >
    if count_unchecked(complaint.entries) > 0 {
      "Only confirmed taps are replayed, so this isn't the whole day."
    } else {
      "The confirmed taps, in time order, under that day's fares."
    }
  </ReplayCard>
}

view SameDayList(related: List<SameDayListing>) {
  <div class="card stack">
    <h2>"Same card, same day"</h2>
    <ul class="list related">
      for other in related {
        <li>
          <div>
            <a href="/desk/{other.id}">{other.id}</a> <small class="person">{other.rider}</small>
          </div>
          <StatusBadge status={other.status}/>
        </li>
      }
    </ul>
  </div>
}

view History(review: Review) {
  <div class="card stack">
    <h2>"History"</h2>
    <ol class="history">
      for i, check in review.history key i {
        <li>
          <p class="person">
            "{check.clerk} {past_tense(check.entry)} {tap_name(check.entry.tap)}"
          </p>
          <small class="muted"><RelativeTime at={check.checked_at} is_past={true}/></small>
        </li>
      }
    </ol>
  </div>
}

fn past_tense(entry: Entry) -> Literal {
  if entry.is_added {
    return if entry.confirmed_tap() is none { "removed" } else { "added" }
  }

  match entry.finding {
    :unchecked => "undid the check of"
    :confirmed => "confirmed"
    :corrected(_) => "corrected"
    :not_found => "couldn't find"
  }
}
