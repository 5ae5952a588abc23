import calls { ExportCall }
import server/scenarios { TestClient, kill, start, wait }
import ../share/card { CardNumber, other_card, usual_card }
import ../share/taps { Tap, tap_at }
import ./account { joined, signed_in }
import ./main { play }
import ./people { invited }
import ./records_file { lines_of, with_heading }

// Under the flat fares, each half was charged $3,000 too much.
pub fn morning() -> List<Tap> {
  [tap_at("07:00", :trunk, 3200), tap_at("07:30", :zonal, 3200)]
}

pub fn evening() -> List<Tap> {
  [tap_at("17:00", :trunk, 3200), tap_at("17:40", :zonal, 3200)]
}

pub fn full_day() -> List<Tap> { morning() + evening() }

pub fn loading(lines: Str) -> ExportCall<()> {
  Server.records.load(calls.Upload {
    client_file_name: "taps.csv",
    client_content_type: "text/csv",
    bytes: with_heading(lines).into_bytes(),
  })
}

pub fn load_day(
  supervisor: TestClient,
  taps: [Tap],
  date: Str = "2026-03-04",
  card: CardNumber = usual_card,
) {
  supervisor.send(loading(lines_of(taps, date, card)))
}

fn listed_loads(staff: TestClient) -> List<(Text, Int, Int)> {
  staff.send(Server.records.loads()).map(it => (it.loaded_by, it.days, it.taps))
}

test "each load is listed with its counts, even after a restart" with scenarios {
  play(() => {
    (admin, sara) = (signed_in("admin"), invited("sara", :supervisor).0)
    others = lines_of(morning(), card: other_card) + lines_of(morning(), "2026-03-05")
    admin.send(loading(lines_of(evening()) + others + lines_of(morning())))
    load_day(sara, morning())
    kill()
    start([])
    expect listed_loads(invited("cata", :clerk).0) == [("sara", 1, 2), ("Admin", 3, 8)]
  })
}

test "a day can be loaded from midnight in Bogotá" with scenarios {
  play(() => {
    admin = signed_in("admin")
    wait(19h + 55m)
    expect load_day(admin, morning(), "2027-03-01") fails e
      and e.message == "Nothing was loaded. Line 2: 2027-03-01 isn't over in Bogotá."
    wait(5m)
    load_day(admin, morning(), "2027-03-01")
    expect listed_loads(admin) == [("Admin", 1, 2)]
  })
}

test "only a supervisor loads a file" with scenarios {
  play(() => {
    for person in [joined("ana"), invited("cata", :clerk).0] {
      expect load_day(person, morning()) fails e and e.kind is :forbidden
    }

    expect listed_loads(signed_in("admin")) == []
  })
}
