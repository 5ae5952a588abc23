// What the app proposes for an open complaint, and the clerk's buttons to decide it.
import widgets/dialog
import ../../share/entries { count_unchecked }
import ../../share/money { pesos_text }
import ../../share/outcome { Outcome, differing_notice, second_person_notice }
import ../../src/complaint { Note }
import ../../src/decisions { Case, Reason }
import ../../src/review { Review }
import ./stops { stopping }

pub view DecisionCard(review: Review, stops: stopping) {
  <div class="card stack verdict" class.refund={review.case.proposal is :close(:refunded(_))}>
    <ProposalText case={review.case}/>
    if review.is_own {
      <p class="alert warning">"This complaint is your own, so a colleague has to handle it."</p>
    } else {
      if review.case.proposal is :close(:refunded(_)) { <Cautions review={review}/> }
      <DecisionForms
        case={review.case}
        must_leave_to_colleague={review.must_leave_to_colleague}
        stops={stops}
      />
    }
  </div>
}

view ProposalText(case: Case) {
  match case.proposal {
    :check_taps => {
      <h2>"{count_unchecked(case.details.entries).with_noun("tap", "taps")} to check"</h2>
      <p class="muted">"Any refund is proposed once every tap has been checked."</p>
    }
    :enter_fares => {
      <h2>"No fares for this day"</h2>
      <p class="muted">"A supervisor has to enter them under " <a href="/fares">"Fares"</a> "."</p>
    }
    :differs_from_records => {
      <h2>{differing_notice}</h2>
      <p class="muted">"They have to agree before anything is proposed."</p>
    }
    :close(:refunded(amount)) => {
      <h2>"Proposed refund"</h2>
      <p class="amount">{pesos_text(amount)}</p>
    }
    :close(outcome) => {
      <h2>{outcome.status().label}</h2>
      <p class="muted">{outcome.explanation()}</p>
    }
  }
}

// A card's day gets only one refund, so these say when this one might fall short.
view Cautions(review: Review) {
  if review.is_today {
    <p class="alert warning">
      "This day isn't over. If you refund it now, a later wrong charge can't be refunded."
    </p>
  }
  if not review.case.rivals.is_empty() {
    <p class="alert warning">
      "Another open complaint is about this card's day. Only one can be refunded, so see whether it lists more taps."
    </p>
  }
}

view DecisionForms(case: Case, must_leave_to_colleague: Bool, stops: stopping) {
  var is_declining = false

  fn accept(note: Note) {
    await stops.press(:accept, case, seen => await Server.decisions.accept(seen, note))
  }

  fn decline(reason: Reason) {
    await stops.press(:decline, case, seen => await Server.decisions.decline(seen, reason))
  }

  if must_leave_to_colleague {
    <p class="alert warning">{second_person_notice}</p>
  } else if case.proposal is :close(outcome) {
    <form on.submit={await accept(form)}>
      <div>
        <label>"Note to the rider (optional)" <textarea name="note" rows="2"></textarea></label>
      </div>
      <button class="primary">{accept_label(outcome)}</button>
    </form>
  }
  <button class="ghost" on.click={@is_declining = true}>"Decline…"</button>
  if @is_declining {
    <dialog.Dialog aria-label="Decline this complaint" on.close={@is_declining = false}>
      <form on.submit={await decline(form)}>
        <h2>"Decline this complaint?"</h2>
        <p class="muted">
          "This closes it for good, with no refund. The rider will read your reason."
        </p>
        <div><label>"Reason" <textarea name="reason" rows="3"></textarea></label></div>
        <footer>
          <button class="danger">"Decline complaint"</button>
          <button type="button" on.click={@is_declining = false}>"Cancel"</button>
        </footer>
      </form>
    </dialog.Dialog>
  }
}

fn accept_label(outcome: Outcome) -> Text {
  if outcome is :refunded(amount) { "Grant {pesos_text(amount)}" } else { "Close with no refund" }
}
