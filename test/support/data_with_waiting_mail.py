"""Checks that mail which an earlier release left waiting is sent, and that its farm loses nothing.

unmailed_farm.zip was saved by a build of commit e82d488, whose relay had become unreachable after
March 4 was posted. Cy gave a Corn and skipped, swaps closed, the farmer recorded 3 Kale missing and
ticked Di's box, and March 11 was posted. Both weeks are in 2999.
"""
import re
import shutil
import tempfile
from pathlib import Path

from server import Client, serving, wait_for

NAMES = ["ann", "bo", "cy", "di"]
WAITING = [(name, "Your box for March 11") for name in NAMES] + [
    (name, "Your box for March 4 has changed") for name in ["ann", "bo"]
]


def signed_in(name):
    person = Client()
    person.call("account/sign_in", email=f"{name}@example.com", password="a-password")
    return person


def mailed(log):
    return sorted(re.findall(r'to "(\w+)@example.com": "(.*)"', log.read_text()))


def slips(farmer, week):
    return [
        (box["number"], [(line["name"], line["change"]) for line in box["differences"]], box.get("packed_by"))
        for box in farmer.call("packing/list", week_id=week)["boxes"]
    ]


def box(member, week):
    """Returns how much Corn, Kale and Leek it has, and how each of its swaps stands."""
    mine = member.call("boxes/mine", week_id=week)
    return [portion["count"] for portion in mine["contents"]], [swap["standing"] for swap in mine["swaps"]]


def main():
    with tempfile.TemporaryDirectory() as name:
        folder = Path(name)
        shutil.unpack_archive(Path(__file__).with_name("unmailed_farm.zip"), folder / "data")
        with serving(folder):
            farmer, members = signed_in("farmer"), [signed_in(name) for name in NAMES]
            short, posted = (week["id"] for week in farmer.call("packing/weeks"))
            assert slips(farmer, short) == [(1, [("Kale", -1)], None), (2, [("Kale", -1)], None), (4, [], "Farmer")]
            assert slips(farmer, posted) == [(number, [], None) for number in [1, 2, 3, 4]]
            assert farmer.call("overview/one", id=short)["skipped"] == [{"number": 3, "name": "Cy"}]

            boxes = [box(member, short) for member in members]
            assert boxes == [([4, 1, 1], []), ([4, 1, 1], []), ([], ["undone"]), ([4, 2, 1], [])], boxes
            assert [box(member, posted) for member in members] == [([4, 2, 1], [])] * 4
            wait_for(lambda: len(mailed(folder / "log")) >= len(WAITING))

        assert mailed(folder / "log") == sorted(WAITING), mailed(folder / "log")


main()
