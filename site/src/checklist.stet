// The list on which a clerk marks each tap against the operator's records.
import editing { Draft }
import icons { Icon }
import widgets/dialog
import ../../share/entries { Entry, Finding, count_unchecked }
import ../../share/taps { Tap }
import ../../src/checks { Lookup }
import ../../src/details { Details }
import ../../src/review { RecordedDay }
import ./complaint_parts { EntryLine, tap_name }
import ./recorded_taps { MatchButton, RecordedTaps }
import ./report_fields { TapFields }
import ./rider_warning { RiderWarning }
import ./stop_rules { Press }
import ./stops { stopping }

pub view Checklist(
  complaint: Details,
  records: RecordedDay?,
  was_taken_back: Bool,
  may_check: Bool,
  stops: stopping,
) {
  live has_buttons = may_check and stops.warning is :absent

  <div class="card stack">
    <hgroup>
      <h2>"Check against the operator's records"</h2>
      <p>
        "{complaint.entries.size - count_unchecked(complaint.entries)} of {complaint.entries.size} checked"
      </p>
    </hgroup>
    if was_taken_back {
      <p class="alert">"The records of this day were taken back"</p>
    }
    if may_check and stops.warning is not :absent {
      <RiderWarning warning={stops.warning} on.check={stops.check_as_it_is_now()}/>
    }
    <div class="compared">
      <ul class="list">
        for entry in complaint.entries {
          <EntryLine entry={entry}>
            if @has_buttons {
              <FindingButtons
                lookup={Lookup {
                  complaint_id: complaint.id,
                  card: complaint.card,
                  day: complaint.day,
                  entry,
                }}
                stops={stops}
              />
            }
          </EntryLine>
        }
      </ul>
      if records is some(recorded) {
        <div class="stack recorded">
          <RecordedTaps taps={recorded.taps}/>
          if @has_buttons {
            <MatchButton complaint={complaint} load_id={recorded.load_id} stops={stops}/>
          }
        </div>
      }
    </div>
    if @has_buttons { <ListButtons complaint={complaint} stops={stops}/> }
  </div>
}

view FindingButtons(lookup: Lookup, stops: stopping) {
  live name = tap_name(lookup.entry.tap)
  var is_correcting = false

  fn mark(finding: Finding) {
    button = if finding is :unchecked {
      Press.undo(lookup.entry.id)
    } else {
      :mark(lookup.entry.id)
    }

    await stops.press(button, lookup, seen => await Server.checks.mark(seen, finding))
  }

  <div class="row">
    if lookup.entry.finding is :unchecked {
      <button class="small" aria-label="Confirm {@name}" on.click={await mark(:confirmed)}>
        <Icon name={icons.check}/> "Confirm"
      </button>
      <button class="small ghost" aria-label="Correct {@name}" on.click={@is_correcting = true}>
        "Correct…"
      </button>
      <button class="small ghost" aria-label="Not found: {@name}" on.click={await mark(:not_found)}>
        "Not found"
      </button>
    } else {
      <button class="small ghost" aria-label="Undo {@name}" on.click={await mark(:unchecked)}>
        "Undo"
      </button>
    }
  </div>
  if @is_correcting {
    <TapDialog
      title="What do the records say?"
      start={lookup.entry.tap}
      on.save={await mark(:corrected(value))}
      on.close={@is_correcting = false}
    />
  }
}

view ListButtons(complaint: Details, stops: stopping) {
  live unchecked = count_unchecked(complaint.entries)
  var is_adding = false

  fn confirm_all() {
    await stops.press(
      :confirm_or_add,
      complaint,
      seen => await Server.checks.confirm_unchecked(seen),
    )
  }

  fn add(tap: Tap) {
    await stops.press(:confirm_or_add, complaint, seen => await Server.checks.add_tap(seen, tap))
  }

  <div class="row">
    if @unchecked > 1 {
      <button on.click={await confirm_all()}>
        <Icon name={icons.check_check}/> "Confirm all {@unchecked}"
      </button>
    }
    <button class="ghost" on.click={@is_adding = true}>
      <Icon name={icons.plus}/> "Add a tap that was left out"
    </button>
  </div>
  if @is_adding {
    <TapDialog
      title="Add a tap from the records"
      start={none}
      on.save={await add(value)}
      on.close={@is_adding = false}
    />
  }
}

view TapDialog(title: Str, start: Tap?, on.save: Tap, on.close) {
  var draft = Draft<Tap>.blank()
    .preset((edit new) => if start is some(tap) { new.set(tap) } else { new.service.set(:trunk) })

  <dialog.Dialog aria-label={title} on.close={on.close()}>
    <form
      edits={edit @draft}
      key={1}
      on.submit={
        await on.save(form)
        form.reset()
        await on.close()
      }
    >
      <h2>{title}</h2>
      <TapFields name="Recorded" tap={edit @draft}/>
      <footer>
        <button class="primary">"Save tap"</button>
        <button type="button" on.click={on.close()}>"Cancel"</button>
      </footer>
    </form>
  </dialog.Dialog>
}
