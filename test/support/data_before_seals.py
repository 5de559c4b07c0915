"""Checks that weeks from before there were seals follow today's rules, and lose nothing.

unsealed_farm.zip was saved by a build of commit 3b1be4b that let packing begin before the cutoff.
Every cutoff is on 2999-01-01, so it's as if the clock had been set back. Ann and Bo have shares.
- 2999-01-02: Bo's box is ticked.
- 2999-01-09: a shortfall was recorded, and taken back.
- 2999-01-16: Ann gave 4 Corn, Bo took them, and the farmer then added 5 extras.
- 3072-01-02 is posted, and 3072-01-09 is a draft.
"""
import shutil
import tempfile
import urllib.error
from pathlib import Path

from server import Client, serving


def refusal(call):
    try:
        call()
    except urllib.error.HTTPError as error:
        return error.read().decode()
    return ""


def revise(farmer, week, change):
    plan = farmer.call("planning/get", id=week)["plan"]
    farmer.call("planning/revise", id=week, change={"was": plan, "now": plan | change(plan)})


def check_extras(farmer, week):
    """The old extras keep the limit that they had, and new ones can come off again."""
    def set_extra_corn(extras):
        revise(farmer, week, lambda plan: {"offers": [plan["offers"][0] | {"extras": extras}, plan["offers"][1]]})

    set_extra_corn(9)
    assert "taken 4 of the extra Corn" in refusal(lambda: set_extra_corn(3))
    set_extra_corn(4)
    boxes = farmer.call("packing/list", week_id=week)["boxes"]
    assert [[line["in_box"] for line in box["differences"]] for box in boxes] == [[0], [8, 0]], boxes


def check_far_pickups(farmer, posted, draft):
    """Neither can be saved or posted as it is, but one can be mended and the other closed."""
    def decide(step, week):
        farmer.call(step, id=week, seen=farmer.call("planning/get", id=week)["plan"])

    assert "31 days" in refusal(lambda: decide("planning/post", draft))
    assert "31 days" in refusal(lambda: revise(farmer, posted, lambda _: {"note": "Hello"}))
    revise(farmer, draft, lambda _: {"pickup": "2999-01-23"})
    decide("planning/post", draft)
    decide("planning/close_now", posted)


def main():
    with tempfile.TemporaryDirectory() as name:
        folder, farmer = Path(name), Client()
        shutil.unpack_archive(Path(__file__).with_name("unsealed_farm.zip"), folder / "data")
        with serving(folder):
            farmer.call("account/sign_in", email="farmer@example.com", password="a-password")
            weeks = sorted(farmer.call("overview/weeks"), key=lambda week: week["pickup"])
            assert [week["stage"] for week in weeks] == ["closed", "closed", "open", "open", "draft"], weeks
            ticked, _, swapped, far, far_draft = (week["id"] for week in weeks)

            bo = farmer.call("packing/list", week_id=ticked)["boxes"][1]["member"]
            farmer.call("packing/set_packed", member=bo, week_id=ticked, is_packed=False, shown=[])
            check_extras(farmer, swapped)
            check_far_pickups(farmer, far, far_draft)

        with serving(folder):
            assert farmer.call("overview/one", id=ticked)["heading"]["stage"] == "closed"


main()
