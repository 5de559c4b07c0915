"""Records the largest shortfalls on a large farm, and checks the packing list after a restart."""
import tempfile
import time
from pathlib import Path

from server import Client, serving

MEMBERS = 200
TRUFFLE = {"name": "Truffle", "unit": "piece", "points": 99, "per_box": 9999, "extras": 0}
PEA = {"name": "Pea", "unit": "pod", "points": 1}


def closed_week(farmer):
    for number in range(MEMBERS):
        farmer.call("people/invite", name=str(number), email=f"m{number}@example.com", role="member")
    plan = {"pickup": "2999-01-02", "cutoff": "2999-01-01T00:00:00Z", "note": "", "offers": [TRUFFLE]}
    week = farmer.call("planning/create", plan=plan)
    for step in ["planning/post", "planning/close_now"]:
        farmer.call(step, id=week, seen=farmer.call("planning/latest"))
    return week


def record(farmer, week, **report):
    """Returns the shortfall's id, and what each box lost and received."""
    shown = farmer.call("shortfalls/preview", week_id=week, report=report)
    began = time.monotonic()
    shortfall = farmer.call("shortfalls/record", week_id=week, report=report, shown=shown)
    took = time.monotonic() - began
    assert took < 1, f"Saving took {took:.2f} s."
    return shortfall, [(box["lost"], box["received"]) for box in shown["changes"]]


def main():
    with tempfile.TemporaryDirectory() as name:
        folder, farmer = Path(name), Client()
        with serving(folder):
            farmer.call("account/sign_in", email="farmer@example.com", password="a-password")
            week = closed_week(farmer)
            _, changes = record(farmer, week, vegetable="Truffle", missing=1_000_000, substitute=PEA)
            assert changes == [(5000, 495_000)] * MEMBERS, changes

            latest, changes = record(farmer, week, vegetable="Pea", missing=98_999_999)
            assert changes == [(495_000, 0)] * (MEMBERS - 1) + [(494_999, 0)], changes
            farmer.call("shortfalls/take_back", week_id=week, id=latest)

        with serving(folder):
            packing = farmer.call("packing/list", week_id=week)

    contents = [[(line["name"], line["in_box"]) for line in box["differences"]] for box in packing["boxes"]]
    assert contents == [[("Pea", 495_000), ("Truffle", 4999)]] * MEMBERS, contents
    totals = [(tally["in_boxes"], tally["on_table"], tally["picked"]) for tally in packing["tallies"]]
    assert totals == [(99_000_000, 0, 99_000_000), (999_800, 0, 0)], totals


main()
