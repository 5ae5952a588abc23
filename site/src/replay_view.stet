// A day's replay, with the right charge set beside each actual one.
import fields
import extra/data_table { column }
import ../../share/money { pesos_text }
import ../../share/replay { MidnightRule, Step, minutes_into_trip }
import ../../share/taps { Tap, clock_text }
import ../../share/tariff { Tariff }
import ./service_tag { TapTag }
import ./trip_lines { TripLines }

// The children say which taps these are.
pub view ReplayCard(
  title: Str,
  taps: List<Tap>,
  tariff: Tariff?,
  midnight_rule: MidnightRule,
  children: view(),
) {
  <div class="card stack replay">
    <hgroup><h2>{title}</h2><p>children()</p></hgroup>
    if taps.is_empty() {
      <p class="empty">"There are no taps to replay."</p>
    } else if tariff is some(in_force) {
      <Replay taps={taps} tariff={in_force} midnight_rule={midnight_rule}/>
    } else {
      <p class="empty">"The desk hasn't entered that day's fares yet."</p>
    }
  </div>
}

view Replay(taps: List<Tap>, tariff: Tariff, midnight_rule: MidnightRule) {
  live steps = replay.replay(taps, tariff, midnight_rule)

  for i, step in @steps key i {
    if step.overcharge() > 0 { <p class="alert danger reason">{explain(step, tariff)}</p> }
  }
  <TripLines steps={@steps} window_minutes={tariff.window_minutes}/>
  <ChargesTable steps={@steps}/>
  <dl class="stats totals">
    <div><dt>"Charged"</dt><dd>{pesos_text(replay.total_charged(@steps))}</dd></div>
    <div><dt>"Right total"</dt><dd>{pesos_text(replay.total_due(@steps))}</dd></div>
    <div><dt>"Overpaid"</dt><dd>{pesos_text(replay.refund(@steps))}</dd></div>
  </dl>
}

fn explain(step: Step, tariff: Tariff) -> Text {
  which = "The {clock_text(step.tap.minute())} tap on the {step.tap.service.label.lower_ascii()}"
  amounts =
    "It should have cost {pesos_text(Int(step.due))}, not {pesos_text(Int(step.tap.charged))}."
  if not step.is_transfer {
    return "{which} was charged more than the full fare. {amounts}"
  }

  gap = minutes_into_trip(step.tap, step.trip_began).with_noun("minute", "minutes")
  "{which} was a transfer, {gap} into the {tariff.window_minutes}-minute window. {amounts}"
}

data ChargeRow { position: Int, step: Step }

ChargeRow is fields.Fields

view ChargesTable(steps: List<Step>) {
  live columns = [
    column("tap", "Tap", has_data: false),
    column("kind", "Counts as", has_data: false),
    column("charged", "Charged", numeric: true, has_data: false),
    column("due", "Should be", numeric: true, has_data: false),
    column("difference", "Difference", numeric: true, has_data: false),
  ]
  live rows = List.filled_by(steps.size, position => ChargeRow { position, step: steps[position] })
  live table =
    data_table.table(@rows, row => "{row.position}", @columns, data_table.Query { page_size: 50 })

  <data_table.Table table={@table} label="Charges" class="charges" cards={false}>
    view cell(row, field) {
      step = row.step
      match field {
        "tap" => <TapTag tap={step.tap}/>
        "kind" => "{counts_as(step)}"
        "charged" => "{pesos_text(Int(step.tap.charged))}"
        "due" => "{pesos_text(Int(step.due))}"
        else => <Difference overcharge={step.overcharge()}/>
      }
    }
  </data_table.Table>
}

fn counts_as(step: Step) -> Literal {
  if step.trip_began is none { return "Transfer from the day before" }
  if step.is_transfer { "Transfer" } else { "Full fare" }
}

view Difference(overcharge: Int) {
  if overcharge > 0 {
    <strong class="danger overcharged">"{pesos_text(overcharge)} over"</strong>
  } else if overcharge < 0 {
    <span class="warning">"{pesos_text(-overcharge)} under"</span>
  } else {
    <span class="muted">"None"</span>
  }
}
