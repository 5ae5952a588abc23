import sys

import desk

price = {"full": "3200", "transfer": "200"}
tariff = {"window_minutes": 110, "trunk": price, "zonal": price, "feeder": price, "cable": price}

# A tap every half hour makes a new trip at every fourth, so there are 8 trips and 22 transfers.
times = [f"{n // 2:02}:{n % 2 * 30:02}:00" for n in reversed(range(30))]
taps = [{"id": n, "tap": {"time": time, "service": "trunk", "charged": "100.000"}}
        for n, time in enumerate(times)]
report = {"card": "1010 0001 2345 6789", "day": "2024-06-03", "taps": taps, "story": "🚌" * 1000}
owed = 30 * 100_000 - 8 * 3200 - 22 * 200

with desk.running(sys.argv[1]) as (supervisor, clerk, rider, _):
    supervisor.call("fares/add", first_day="2024-01-01", tariff=tariff)
    complaint_id = rider.call("complaints/file", report=report)
    case = supervisor.call("review/one", id=complaint_id)["case"]
    clerk.call("checks/confirm_unchecked", seen=case["details"])
    case = supervisor.call("review/one", id=complaint_id)["case"]
    supervisor.call("decisions/accept", seen=case, note="🚌" * 1000)
    outcome = rider.call("complaints/one", id=complaint_id)["answer"]["outcome"]
    assert outcome == {"refunded": owed}, outcome
