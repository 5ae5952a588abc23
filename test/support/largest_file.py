import sys
import time
import urllib.error

import desk

price = {"full": "3200", "transfer": "200"}
tariff = {"window_minutes": 110, "trunk": price, "zonal": price, "feeder": price, "cable": price}
full_day = ["07:00,trunk", "07:30,zonal", "17:00,trunk", "17:40,zonal"]
cards = [f"101000010000{n:04}" for n in range(10_000)]


def file_of(taps, size):
    """Blank lines bring it to exactly this many bytes."""
    lines = [f"{card},2026-03-04,{tap},3200" for card, tap in taps]
    return "\r\n".join(["Card,Day,Time,Service,Charged", *lines]).encode().ljust(size, b"\n")


def load_in_time(supervisor, contents):
    began = time.monotonic()
    supervisor.load_records(contents)
    took = time.monotonic() - began
    print(f"{len(contents):,} bytes loaded in {took:.2f} s")
    assert took < 10


def complain(rider, card):
    tap = {"time": "07:00:00", "service": "trunk", "charged": "3200"}
    report = {"card": card, "day": "2026-03-04", "taps": [{"id": 0, "tap": tap}], "story": ""}
    return rider.call("complaints/file", report=report)


def match(clerk, complaint_id):
    review = clerk.call("review/one", id=complaint_id)
    seen = {"details": review["case"]["details"], "load_id": review["records"]["load_id"]}
    clerk.call("checks/match_records", seen=seen)
    return clerk.call("review/one", id=complaint_id)["case"]["proposal"]


def refusal(attempt):
    try:
        attempt()
    except urllib.error.HTTPError as error:
        return error.read().decode()
    raise AssertionError("that wasn't refused")


with desk.running(sys.argv[1]) as (supervisor, clerk, rider, restart):
    supervisor.call("fares/add", first_day="2026-01-01", tariff=tariff)
    many_cards = [(card, tap) for tap in full_day for card in cards]
    load_in_time(supervisor, file_of(many_cards, 2_000_000))
    reason = refusal(lambda: supervisor.load_records(file_of(many_cards, 2_000_001)))
    assert "too large" in reason, reason

    # One card's day has every tap of this one.
    load_in_time(supervisor, file_of([(cards[1], "07:00,trunk")] * 43_000, 2_000_000))

    restart()
    loads = [(load["days"], load["taps"]) for load in clerk.call("records/loads")]
    assert loads == [(1, 43_000), (10_000, 40_000)], loads
    first, last, crowded = (complain(rider, card) for card in (cards[0], cards[-1], cards[1]))
    for complaint_id in first, last:
        proposal = match(clerk, complaint_id)
        assert proposal == {"close": {"refunded": 6000}}, proposal

    reason = refusal(lambda: match(clerk, crowded))
    assert "43000 taps" in reason, reason

    # Loading it again gives all 10,000 cards' days to the one load that's then taken back.
    load_in_time(supervisor, file_of(many_cards, 2_000_000))
    newest = clerk.call("records/loads")[0]
    began = time.monotonic()
    supervisor.call("records/take_back", id=newest["id"])
    took = time.monotonic() - began
    print(f"{newest['taps']:,} taps taken back in {took:.2f} s")
    assert took < 10

    restart()
    loads = [(load["taps"], (load.get("taken_back") or {}).get("by"))
             for load in clerk.call("records/loads")]
    assert loads == [(40_000, "Admin"), (43_000, None), (40_000, None)], loads
    for complaint_id in first, last, crowded:
        review = clerk.call("review/one", id=complaint_id)
        assert review.get("records") is None and review["was_taken_back"], review
