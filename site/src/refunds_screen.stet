// A month's refunds, and the services on which riders were overcharged.
import icons { Icon }
import locale
import time
import extra/data_table { DataTable, column }
import ../../share/money { pesos_text }
import ../../src/refunds { Overcharges, Refund }
import ./layout { Shell }
import ./service_tag { ServiceTag }

view RefundsScreen(month: time.YearMonth? = none) at "/refunds" in Shell {
  live ledger = await Server.refunds.in_month(month)

  <title>"Refunds"</title>
  <header>
    <h1>"Refunds in {locale.date(@ledger.month.first_day(), :month_and_year)}"</h1>
    if @ledger.month.plus_months(-1) is some(earlier) {
      <a class="button ghost icon" href="/refunds?month={earlier}" aria-label="Previous month">
        <Icon name={icons.chevron_left}/>
      </a>
    }
    if @ledger.month.plus_months(1) is some(later) {
      <a class="button ghost icon" href="/refunds?month={later}" aria-label="Next month">
        <Icon name={icons.chevron_right}/>
      </a>
    }
    <a class="button" href="/downloads/refunds/{@ledger.month}" download="">
      <Icon name={icons.download}/> "Download"
    </a>
  </header>
  if @ledger.refunds.is_empty() {
    <p class="empty">"No refunds were granted in this month."</p>
  } else {
    <div class="columns">
      <div class="card stack verdict refund">
        <h2>"Granted to riders"</h2>
        <p class="amount">{pesos_text(@ledger.refunds.sum(it => it.amount))}</p>
        <p class="muted">"In {@ledger.refunds.size.with_noun("refund", "refunds")}"</p>
      </div>
      <ServiceBars by_service={@ledger.by_service}/>
    </div>
    <div class="person-filter"><RefundTable refunds={@ledger.refunds}/></div>
  }
}

view ServiceBars(by_service: List<Overcharges>) {
  live largest = by_service.map(it => it.amount).max() else 0

  <div class="card stack wide">
    <h2>"Where they were overcharged"</h2>
    <ul class="bars">
      for found in by_service {
        <li>
          <ServiceTag service={found.service}/>
          <progress aria-label={found.service.label} value={found.amount} max={@largest}></progress>
          <span class="number">
            "{pesos_text(found.amount)} on {found.count.with_noun("tap", "taps")}"
          </span>
        </li>
      }
    </ul>
  </div>
}

view RefundTable(refunds: List<Refund>) {
  live columns = [
    column("complaint_id", "Complaint"),
    column("card", "Card"),
    column("day", "Day of travel"),
    column("granted_on", "Granted on"),
    column("granted_by", "Granted by", filter: true, cell_class: "person"),
    column("amount", "Refund", cell_class: "card-top"),
  ]
  live table = data_table.table(refunds, it => it.complaint_id, @columns)

  <DataTable table={@table} label="Refunds">
    view cell(refund, field) {
      match field {
        "complaint_id" => <a class="row-link" href="/desk/{refund.complaint_id}">
          {refund.complaint_id}
        </a>
        "day" => "{locale.date(refund.day)}"
        "granted_on" => "{locale.date(refund.granted_on)}"
        "amount" => "{pesos_text(refund.amount)}"
        else => "{@table.cell_text(refund, field)}"
      }
    }
  </DataTable>
}
