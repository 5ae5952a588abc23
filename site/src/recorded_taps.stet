// A complaint's records, and the button that matches it with them.
import fields
import icons { Icon }
import extra/data_table { column }
import ../../share/entries { count_unchecked }
import ../../share/money { pesos_text }
import ../../share/taps { Tap }
import ../../src/checks { Comparison }
import ../../src/details { Details }
import ./service_tag { TapTag }
import ./stops { stopping }

data RecordedRow { position: Int, tap: Tap }

RecordedRow is fields.Fields

pub view RecordedTaps(taps: List<Tap>) {
  live columns = [
    column("recorded", "Recorded tap", has_data: false),
    column("charged", "Charged", numeric: true, has_data: false),
  ]
  live rows = List.filled_by(taps.size, position => RecordedRow { position, tap: taps[position] })
  var query = data_table.Query { page_size: 50 }
  live table =
    data_table.table(@rows, row => "{row.position}", @columns, @query, on.query: @query = value)

  <data_table.Table table={@table} label="The operator's records" cards={false}>
    view cell(row, field) {
      match field {
        "recorded" => <TapTag tap={row.tap}/>
        else => "{pesos_text(Int(row.tap.charged))}"
      }
    }
  </data_table.Table>
  if taps.size > 50 { <data_table.Footer table={@table}/> }
}

pub view MatchButton(complaint: Details, load_id: Text, stops: stopping) {
  live compared = Comparison { details: complaint, load_id }

  <button
    class.primary={count_unchecked(complaint.entries) > 0}
    on.click={
      await stops.press(:match_records, @compared, seen => await Server.checks.match_records(seen))
    }
  >
    <Icon name={icons.list_checks}/> "Match with the records"
  </button>
}
