// The fares of the past, the present and the future.
import calls
import icons { Icon }
import locale
import widgets/dialog
import ../../share/money { Pesos, pesos_text }
import ../../share/tariff { Service, Tariff }
import ../../src/account
import ../../src/fares { Period }
import ./fare_forms { CorrectFares, NewFares }
import ./layout { Shell }
import ./service_tag { ServiceTag }

view FaresScreen() at "/fares" in Shell {
  live periods = await Server.fares.periods()
  live me = await Server.account.me()
  live may_edit = @me.role is :supervisor
  var is_adding = false

  <title>"Fares"</title>
  <header>
    <hgroup>
      <h1>"Fares"</h1>
      <p>
        "A full fare opens the transfer window. Boardings inside it cost less, and never restart it."
      </p>
    </hgroup>
    if @may_edit {
      <button class="primary" on.click={@is_adding = true}>
        <Icon name={icons.plus}/> "New fares"
      </button>
    }
  </header>
  if @is_adding {
    <NewFares latest={@periods.first()?.tariff} on.close={@is_adding = false}/>
  }
  if @periods.is_empty() {
    <p class="empty">
      "There are no fares yet. No refund can be granted until a supervisor enters them."
    </p>
  }
  for period in @periods { <PeriodCard period={period} may_edit={@may_edit}/> }
}

view PeriodCard(period: Period, may_edit: Bool) {
  <article class="card stack period" class.in-force={period.standing is :in_force}>
    <div class="row">
      <h2>{days_text(period)}</h2>
      match period.standing {
        :upcoming => <span class="badge warning">"Upcoming"</span>
        :in_force => <span class="badge success">"In force"</span>
        :past => <span class="badge">"Past"</span>
      }
      if may_edit { <PeriodButtons period={period}/> }
    </div>
    <Prices tariff={period.tariff}/>
  </article>
}

view PeriodButtons(period: Period) {
  live decision = calls.deciding_on(period)
  live name = "the fares from {locale.date(period.first_day)}"
  var is_correcting = false

  fn remove() {
    detail = "Their days go back to the fares before them, if there are any. Closed complaints don't change."
    if await dialog.confirm(
      "Remove {@name}?",
      detail: detail,
      accept: "Remove",
      is_destructive: true,
    ) {
      await Server.fares.remove(@decision.seen)
    }
  }

  <div class="row end">
    <button class="ghost small" aria-label="Correct {@name}" on.click={@is_correcting = true}>
      "Correct"
    </button>
    <button class="ghost small" aria-label="Remove {@name}" on.click={await remove()}>
      "Remove"
    </button>
  </div>
  if @is_correcting {
    <CorrectFares period={period} on.close={@is_correcting = false}/>
  }
}

pub view Prices(tariff: Tariff) {
  <dl class="prices">
    for service in Service.all {
      price = tariff.price(service)
      <div>
        <dt><ServiceTag service={service}/></dt>
        <dd class="figure">{fare_text(price.full)}</dd>
        <dd class="muted">"Transfer: {fare_text(price.transfer)}"</dd>
      </div>
    }
    <div>
      <dt>"Transfer window"</dt>
      <dd class="figure">"{tariff.window_minutes} min"</dd>
      <dd class="muted">"From the full fare"</dd>
    </div>
  </dl>
}

fn fare_text(fare: Pesos) -> Text {
  if fare == 0 { "Free" } else { pesos_text(Int(fare)) }
}

fn days_text(period: Period) -> Text {
  first = locale.date(period.first_day)
  if period.last_day is some(last) { "{first} to {locale.date(last)}" } else { "From {first}" }
}
