"""Checks that a farm from before there were member numbers gets them, and loses nothing.

unnumbered_farm.zip was saved by a build of commit 0f7a074. Ann, Bo and Cy have boxes in its one
week, which is closed. The farmer has ticked off Ann's and Cy's, and has since ended Cy's share.
"""
import shutil
import tempfile
from pathlib import Path

from server import Client, serving


def main():
    with tempfile.TemporaryDirectory() as name:
        folder, farmer = Path(name), Client()
        shutil.unpack_archive(Path(__file__).with_name("unnumbered_farm.zip"), folder / "data")
        with serving(folder):
            farmer.call("account/sign_in", email="farmer@example.com", password="a-password")
            boxes = farmer.call("packing/list")["boxes"]

        ticks = [(box["name"], box.get("packed_by")) for box in boxes]
        assert ticks == [("Ann", "Farmer"), ("Bo", None), ("Cy", "Farmer")], boxes
        numbers = {box["number"] for box in boxes}
        assert numbers == {1, 2, 3}, boxes

        with serving(folder):
            assert farmer.call("packing/list")["boxes"] == boxes
            farmer.call("people/invite", name="Di", email="di@example.com", role="member")
            people = {person["name"]: person for person in farmer.call("people/list")}
            assert people["Di"]["number"] == 4 and not people["Cy"]["has_share"], people


main()
