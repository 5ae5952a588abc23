// What a visitor sees: what the desk is for, the form to sign in, and today's fares.
import icons { Icon }
import time
import ../../share/replay { current_midnight_rule }
import ../../share/taps { Tap }
import ../../share/tariff { Service, Tariff }
import ../../src/fares
import ./fares_screen { Prices }
import ./sign_in { SignInForm }
import ./trip_lines { TripLines }

pub view Welcome() {
  live periods = Server.fares.periods()
  live in_force = (@periods else []).first_where(it => it.standing is :in_force)?.tariff

  <main>
    <div class="hero">
      <div class="pitch">
        <p class="place"><Icon name={icons.bus_front}/> "Bogotá fare complaints desk"</p>
        <h1>"Charged twice for one trip?"</h1>
        <p>
          "Tell us your taps. We'll replay them under the transfer rules, and point to the exact charge that was wrong."
        </p>
      </div>
      <SignInForm/>
    </div>
    <div class="below">
      <ol class="how">
        <li>
          <h2>"List the day's taps"</h2>
          <p class="muted">"Give your card's number, and each tap's time, service and amount."</p>
        </li>
        <li>
          <h2>"A clerk checks them"</h2>
          <p class="muted">"Each one is compared with the operator's records."</p>
        </li>
        <li>
          <h2>"Get back what you overpaid"</h2>
          <p class="muted">"You'll see the right charge beside each actual one."</p>
        </li>
      </ol>
      if @in_force is some(tariff) { <TodaysFares tariff={tariff}/> }
    </div>
  </main>
}

view TodaysFares(tariff: Tariff) {
  live example = [
    charged_in_full(tariff, :zonal, 0),
    charged_in_full(tariff, :trunk, min(45, tariff.window_minutes)),
  ]

  <div class="card stack">
    <h2>"Today's fares"</h2>
    <Prices tariff={tariff}/>
    <p class="muted">"For example, this rider's transfer was charged as a second full fare."</p>
    <TripLines
      steps={replay.replay(@example, tariff, current_midnight_rule)}
      window_minutes={tariff.window_minutes}
    />
  </div>
}

fn charged_in_full(tariff: Tariff, service: Service, minute: time.MinuteOrSecond) -> Tap {
  Tap {
    time: time.TimeOfDay { hour: 6, minute, second: 0, ms: 0 },
    service,
    charged: tariff.price(service).full,
  }
}
