// Asking the operator for its records, loading them, and taking a load back.
import icons { Icon }
import locale
import uploads
import extra/data_table { DataTable, column }
import widgets/dialog
import widgets/toasts
import ../../src/account
import ../../src/records { PastLoad }
import ./layout { Shell }

view RecordsScreen() at "/records" in Shell {
  live loads = await Server.records.loads()
  live me = await Server.account.me()

  <title>"Records"</title>
  <h1>"Records"</h1>
  <div class="columns">
    <div class="card stack">
      <h2>"Ask the operator"</h2>
      <p class="muted">
        "This lists each card's day that's over and has an open complaint without records."
      </p>
      <div>
        <a class="button" href="/downloads/records" download="">
          <Icon name={icons.download}/> "Download"
        </a>
      </div>
    </div>
    <div class="card stack">
      <h2>"Load the operator's file"</h2>
      <p class="muted">
        "It's a CSV of up to 2 MB, with the columns Card, Day, Time, Service and Charged. It replaces the records of each card's day that it mentions."
      </p>
      if @me.role is :supervisor { <LoadButton/> } else { <p>"Only a supervisor can load one."</p> }
    </div>
  </div>
  <h2>"Loads"</h2>
  <LoadTable loads={@loads} may_take_back={@me.role is :supervisor}/>
}

view LoadButton() {
  <div>
    <uploads.FileButton
      class="primary"
      accept=".csv,text/csv"
      multiple={false}
      on.files={for file in value { load(file) }}
    >
      <Icon name={icons.upload}/> "Load a file…"
    </uploads.FileButton>
  </div>
  <uploads.UploadList/>
}

action load(file: File) {
  overlap if running

  _ = await uploads.send(file, () => await Server.records.load(file)) else return
  toasts.show("The records are loaded.", kind: :success)
}

view LoadTable(loads: List<PastLoad>, may_take_back: Bool) {
  live columns = [
    column("loaded_by", "Loaded by", cell_class: "person"),
    column("loaded_at", "When"),
    column("days", "Cards' days", numeric: true),
    column("taps", "Taps", numeric: true),
    column("status", "Status", cell_class: "person", has_data: false),
  ]
  live table = data_table.table(loads, it => it.id, @columns)

  <data_table.Table table={@table} label="Loads" empty="No file has been loaded yet.">
    view cell(past, field) {
      match field {
        "loaded_at" => "{time_text(past.loaded_at)}"
        "status" => <LoadStatus past={past} may_take_back={may_take_back}/>
        else => "{@table.cell_text(past, field)}"
      }
    }
  </data_table.Table>
  <data_table.Footer table={@table}/>
}

view LoadStatus(past: PastLoad, may_take_back: Bool) {
  live name = "the load of {time_text(past.loaded_at)}"

  fn take_back() {
    counts =
      "{past.days.with_noun("card's day", "cards' days")} and {past.taps.with_noun("tap", "taps")}"
    detail = "It had {counts}. The records that came from it are removed, and any that it replaced don't come back. Findings and closed complaints don't change."
    if await dialog.confirm(
      "Take back {@name}?",
      detail: detail,
      accept: "Take back",
      is_destructive: true,
    ) {
      await Server.records.take_back(past.id)
    }
  }

  if past.taken_back is some(mark) {
    <div>
      <span class="badge warning">"Taken back"</span>
      " "
      <small class="muted">"by {mark.by}, {time_text(mark.at)}"</small>
    </div>
  } else if may_take_back {
    <button class="small" aria-label="Take back {@name}" on.click={await take_back()}>
      "Take back…"
    </button>
  } else {
    "–"
  }
}

fn time_text(moment: Moment) -> Text { locale.date_time(moment, zone: "America/Bogota") }
