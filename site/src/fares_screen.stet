// The fares of the past, the present and the future.
import locale
import ../../share/money { Pesos, pesos_text }
import ../../share/tariff { Service, Tariff }
import ../../src/fares { Period }
import ./layout { Shell }
import ./service_tag { ServiceTag }

view FaresScreen() at "/" in Shell {
  live periods = await Server.fares.periods()

  <title>"Fares"</title>
  <header>
    <hgroup>
      <h1>"Fares"</h1>
      <p>
        "A full fare opens the transfer window. Boardings inside it cost less, and never restart it."
      </p>
    </hgroup>
  </header>
  if @periods.is_empty() {
    <p class="empty">
      "There are no fares yet. No refund can be granted until a supervisor enters them."
    </p>
  }
  for period in @periods { <PeriodCard period={period}/> }
}

view PeriodCard(period: Period) {
  <article class="card stack period" class.in-force={period.standing is :in_force}>
    <div class="row">
      <h2>{days_text(period)}</h2>
      match period.standing {
        :upcoming => <span class="badge warning">"Upcoming"</span>
        :in_force => <span class="badge success">"In force"</span>
        :past => <span class="badge">"Past"</span>
      }
    </div>
    <Prices tariff={period.tariff}/>
  </article>
}

view Prices(tariff: Tariff) {
  <dl class="prices">
    for service in Service.all {
      price = tariff.price(service)
      <div>
        <dt><ServiceTag service={service}/></dt>
        <dd class="figure">{fare_text(price.full)}</dd>
        <dd class="muted">"Transfer: {fare_text(price.transfer)}"</dd>
      </div>
    }
    <div>
      <dt>"Transfer window"</dt>
      <dd class="figure">"{tariff.window_minutes} min"</dd>
      <dd class="muted">"From the full fare"</dd>
    </div>
  </dl>
}

fn fare_text(fare: Pesos) -> Text {
  if fare == 0 { "Free" } else { pesos_text(Int(fare)) }
}

fn days_text(period: Period) -> Text {
  first = locale.date(period.first_day)
  if period.last_day is some(last) { "{first} to {locale.date(last)}" } else { "From {first}" }
}
