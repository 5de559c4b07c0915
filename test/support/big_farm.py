"""Has a large farm swap and skip at random, and checks the packing list against the accepted swaps."""
import random
import re
import tempfile
import urllib.error
from collections import Counter
from concurrent.futures import ThreadPoolExecutor
from pathlib import Path

from server import Client, serving, wait_for

MEMBERS = 200
SWAPS_EACH = 8
OFFERS = [
    {"name": f"Crop {n}", "unit": "bag", "points": n % 5 + 1, "per_box": n % 3, "extras": n % 7}
    for n in range(30)
]


def invite(farmer, number, log):
    member, email = Client(), f"member{number}@example.com"
    farmer.call("people/invite", name=str(number), email=email, role="member")
    # The closing quote shows that the link has been written in full.
    link = wait_for(lambda: re.search(rf'{email}.*?/reset#([\w-]+)"', log.read_text(), re.DOTALL))
    member.call("reset/set_password", code=link[1], password="a-password")
    member.call("account/sign_in", email=email, password="a-password")
    return member


def post_week(farmer):
    plan = {"pickup": "2999-01-02", "cutoff": "2999-01-01T00:00:00Z", "note": "", "offers": OFFERS}
    week = farmer.call("planning/create", plan=plan)
    farmer.call("planning/post", id=week, seen=farmer.call("planning/latest"))
    return week


def move(offer, count):
    return {"name": offer["name"], "unit": "bag", "points": offer["points"], "count": count}


def swap_at_random(member, week, seed):
    """Returns how the accepted swaps have changed the member's box."""
    dice, changes = random.Random(seed), Counter()
    for _ in range(SWAPS_EACH):
        given, taken = dice.sample(OFFERS, 2)
        try:
            member.call("swaps/make", week_id=week, moves=[move(given, -1), move(taken, 1)])
            changes.update({given["name"]: -1, taken["name"]: 1})
        except urllib.error.HTTPError as refusal:
            assert b"Nothing was swapped." in refusal.read(), refusal
    return changes


def try_skipping(member, week):
    try:
        member.call("skips/skip_week", week_id=week)
        return True
    except urllib.error.HTTPError as refusal:
        assert b"that you gave." in refusal.read(), refusal
        return False


def play(member, week, number):
    """Returns how the member's box differs from the standard one, or None if they've skipped it."""
    changes = swap_at_random(member, week, number)
    if number % 5 != 0 or not try_skipping(member, week):
        return changes
    if number % 10 == 0:
        return None
    member.call("skips/get_box", week_id=week)
    return swap_at_random(member, week, MEMBERS + number)


def check(packing, skipped, outcomes):
    assert sorted(box["number"] for box in packing["boxes"] + skipped) == list(range(1, MEMBERS + 1))
    changes = [box for box in outcomes if box is not None]
    assert len(skipped) == MEMBERS - len(changes) > 0
    assert all(outcomes[int(member["name"])] is None for member in skipped), skipped
    assert sum(any(box.values()) for box in changes) > MEMBERS / 2
    for box in packing["boxes"]:
        listed = Counter({line["name"]: line["change"] for line in box["differences"]})
        assert listed == outcomes[int(box["name"])], box
        assert sum(offer["points"] * listed[offer["name"]] for offer in OFFERS) <= 0, box

    on_table = {tally["name"]: tally["on_table"] for tally in packing["tallies"]}
    for offer in OFFERS:
        taken = sum(box[offer["name"]] for box in changes)
        assert on_table[offer["name"]] == offer["extras"] - taken >= 0, offer


def main():
    with tempfile.TemporaryDirectory() as name, ThreadPoolExecutor(8) as pool:
        folder, farmer = Path(name), Client()
        with serving(folder):
            farmer.call("account/sign_in", email="farmer@example.com", password="a-password")
            members = list(pool.map(lambda n: invite(farmer, n, folder / "log"), range(MEMBERS)))
            week = post_week(farmer)
            outcomes = list(pool.map(lambda n: play(members[n], week, n), range(MEMBERS)))

        # The server has been killed, so this list comes from what was on the disk.
        with serving(folder):
            skipped = farmer.call("overview/one", id=week)["skipped"]
            check(farmer.call("packing/list", week_id=week), skipped, outcomes)


main()
