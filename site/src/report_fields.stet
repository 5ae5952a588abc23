// The fields of a complaint, for filing one and for changing it.
import editing { Draft }
import icons { Icon }
import ../../share/tariff { Service }
import ../../share/taps { Tap }
import ../../src/report { Report }
import ./layout { Field }

pub view ReportFields(edit report: Draft<Report>) {
  <div class="columns" style.--column-width="13rem">
    <Field
      label="Card number"
      inputmode="numeric"
      autocomplete="off"
      placeholder="The 16 digits on your card"
      value={edit @report.card}
      required
    />
    <Field label="Day of travel" type="date" value={edit @report.day} required/>
  </div>
  <div class="stack">
    <hgroup>
      <h2>"Your taps that day"</h2>
      <p>"List them all, even those that look right. Any order will do."</p>
    </hgroup>
    for i, reported in @report.taps {
      <div class="tap-row">
        <TapFields name="Tap {i + 1}" tap={edit @report.taps[i].tap}/>
        <button
          type="button"
          class="ghost icon"
          aria-label="Remove tap {i + 1}"
          disabled={@report.taps.size == 1}
          on.click={_ = @report.taps.remove(i)}
        >
          <Icon name={icons.x}/>
        </button>
      </div>
    }
    <div>
      <button type="button" on.click={add_tap(edit @report, Random.below(1 << 50))}>
        <Icon name={icons.plus}/> "Add a tap"
      </button>
    </div>
  </div>
  <div>
    <label>
      "What happened? (optional)" <textarea rows="3" value={edit @report.story}></textarea>
    </label>
  </div>
}

pub fn add_tap(edit report: Draft<Report>, id: SafeInt) {
  edit added = report.taps.add()
  added.id.set(id)
  added.tap.service.set(:trunk)
}

// `name` tells one tap's fields from another's, for a screen reader.
pub view TapFields(name: Str, edit tap: Draft<Tap>) {
  <div class="tap-fields">
    <Field label="Time" aria-label="{name} time" type="time" value={edit @tap.time} required/>
    <div>
      <label>
        "Service"
        <select aria-label="{name} service" value={edit @tap.service}>
          for service in Service.all { <option value={service.name}>{service.label}</option> }
        </select>
      </label>
    </div>
    <div>
      <label>
        "Amount"
        <span class="input">
          <span>"$"</span>
          <input aria-label="{name} amount" inputmode="numeric" value={edit @tap.charged} required/>
        </span>
      </label>
    </div>
  </div>
}
