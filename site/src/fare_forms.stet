// The supervisor's two forms, which add fares and correct them.
import editing { Draft }
import locale
import widgets/dialog
import widgets/toasts
import ../../share/tariff { Price, Service, Tariff }
import ../../src/fares { Period }
import ./layout { Field }
import ./service_tag { ServiceTag }

// New fares start from the latest, since a change seldom touches every price.
pub view NewFares(latest: Tariff?, on.close) {
  var draft =
    Draft<Tariff>.blank().preset((edit new) => if latest is some(tariff) { new.set(tariff) })

  <dialog.AlertDialog aria-label="New fares" on.close={on.close()}>
    <form
      edits={edit @draft}
      key={1}
      on.submit={
        await Server.fares.add(form)
        toasts.show("The new fares are saved.", kind: :success)
        await on.close()
      }
    >
      <h2>"New fares"</h2>
      <Field label="First day" name="first_day" type="date" required/>
      <TariffFields tariff={edit @draft}/>
      <footer>
        <button class="primary">"Save fares"</button>
        <button type="button" on.click={on.close()}>"Cancel"</button>
      </footer>
    </form>
  </dialog.AlertDialog>
}

pub view CorrectFares(period: Period, on.close) {
  var draft = Draft.of(period.tariff)

  <dialog.AlertDialog aria-label="Correct fares" on.close={on.close()}>
    <form
      edits={edit @draft}
      key={period.first_day}
      on.submit={
        await Server.fares.correct(period.first_day, form)
        toasts.show("The fares are corrected.", kind: :success)
        await on.close()
      }
    >
      <h2>"Correct the fares from {locale.date(period.first_day)}"</h2>
      if period.standing is not :upcoming {
        <p class="alert warning">
          "Open complaints about these days will be replayed under the correction. For a price rise, add new fares instead."
        </p>
      }
      <TariffFields tariff={edit @draft}/>
      <footer>
        <button class="primary">"Save fares"</button>
        <button type="button" on.click={on.close()}>"Cancel"</button>
      </footer>
    </form>
  </dialog.AlertDialog>
}

view TariffFields(edit tariff: Draft<Tariff>) {
  <Field
    label="Transfer window, in minutes"
    inputmode="numeric"
    value={edit @tariff.window_minutes}
    required
  />
  <div class="price-grid">
    <span></span>
    <span class="muted" aria-hidden="true">"Full fare"</span>
    <span class="muted" aria-hidden="true">"Transfer"</span>
    <PriceFields service={:trunk} price={edit @tariff.trunk}/>
    <PriceFields service={:zonal} price={edit @tariff.zonal}/>
    <PriceFields service={:feeder} price={edit @tariff.feeder}/>
    <PriceFields service={:cable} price={edit @tariff.cable}/>
  </div>
}

view PriceFields(service: Service, edit price: Draft<Price>) {
  <div class="service-name"><ServiceTag service={service}/></div>
  <div>
    <label class="input">
      <span>"$"</span>
      <input
        aria-label="{service.label} full fare"
        inputmode="numeric"
        value={edit @price.full}
        required
      />
    </label>
  </div>
  <div>
    <label class="input">
      <span>"$"</span>
      <input
        aria-label="{service.label} transfer"
        inputmode="numeric"
        value={edit @price.transfer}
        required
      />
    </label>
  </div>
}
