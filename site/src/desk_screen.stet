// The desk's queue of open complaints, and those that it has closed.
import locale
import extra/data_table { Column, DataTable, Query, column }
import widgets/relative_time { RelativeTime }
import widgets/tabs
import ../../share/money { pesos_text }
import ../../src/desk { Overview, Summary, Tray }
import ./layout { Shell }
import ./status_badge { StatusBadge }

view DeskScreen(
  edit tray: Tray = :open,
  edit search: Text = "",
  edit sort: Text = "",
  edit page: Int = 1,
  edit page_size: Int = 25,
) at "/desk" in Shell {
  live overview = await Server.desk.overview()
  live found = await Server.desk.list(@tray, Query {
    search: @search,
    sort: @sort,
    page: @page,
    page_size: @page_size,
  })

  live query = Query { search: @search, sort: @sort, page: @page, page_size: @page_size }
  live columns = columns_for(@tray)
  live table = data_table.table(
    @found.rows,
    summary => summary.id,
    @columns,
    @query,
    default_sort: if @tray is :open { "filed_at" } else { "-closed_at" },
    server_total: @found.total,
    is_loading: @found.query != @query,
    on.query: (@search, @sort, @page, @page_size) =
      (value.search, value.sort, value.page, value.page_size),
  )

  <title>"Desk"</title>
  <h1>"Desk"</h1>
  if not @overview.has_fares {
    <p class="alert warning">
      <span>
        "No fares are in force. A supervisor has to enter them under "
        <a href="/fares">"Fares"</a> "."
      </span>
    </p>
  }
  <Figures overview={@overview}/>
  <tabs.Tabs
    id="trays"
    aria-label="Complaints"
    items={Tray.all}
    selected={@tray}
    on.select={(@tray, @sort, @page) = (value, "", 1)}
  >
    view label(shown) {
      if shown is :open { "Open" } else { "Closed" }
    }
  </tabs.Tabs>
  <tabs.Panel id="trays">
    <DataTable table={@table} label="Complaints" empty="There are no {@tray.name} complaints.">
      view cell(summary, field) { <Cell summary={summary} field={field}/> }
    </DataTable>
  </tabs.Panel>
}

view Figures(overview: Overview) {
  <dl class="stats">
    <div><dt>"Open complaints"</dt><dd>{overview.open.with_commas()}</dd></div>
    <div>
      <dt>"Oldest was sent"</dt>
      <dd>
        if overview.oldest_filed_at is some(filed_at) {
          <RelativeTime at={filed_at} is_past={true}/>
        } else {
          "–"
        }
      </dd>
    </div>
    <div><dt>"Closed today"</dt><dd>{overview.closed_today.with_commas()}</dd></div>
  </dl>
}

fn columns_for(tray: Tray) -> List<Column> {
  shared: List<Column> = [
    column("id", "Complaint", sortable: false),
    column("rider", "Rider", sortable: false, cell_class: "person"),
    column("card", "Card"),
    column("day", "Day of travel"),
    column("status", "Status", cell_class: "card-top"),
  ]

  match tray {
    :open =>
      shared + [column("checked", "Taps checked", sortable: false), column("filed_at", "Sent")]
    :closed => shared + [column("refund", "Refund", numeric: true), column("closed_at", "Answered")]
  }
}

view Cell(summary: Summary, field: Text) {
  match field {
    "id" => <a class="row-link" href="/desk/{summary.id}">{summary.id}</a>
    "rider" => "{summary.rider}"
    "card" => <span class="card-number">"{summary.card}"</span>
    "day" => "{locale.date(summary.day)}"
    "status" => <span class="badges">
      <StatusBadge status={summary.status}/>
      if summary.has_records { <span class="badge">"Has records"</span> }
      if summary.needs_second_person { <span class="badge warning">"Needs a second person"</span> }
    </span>
    "checked" => "{summary.checked} of {summary.taps}"
    "refund" => if summary.refund is some(amount) { "{pesos_text(amount)}" } else { "–" }
    else => <RelativeTime at={summary.closed_at else summary.filed_at} is_past={true}/>
  }
}
