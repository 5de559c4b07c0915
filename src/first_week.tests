// The example in README.md, step by step. If this has to change, so does that.
import test_tabs { css, open_tab }
import server/scenarios { checkpoint }
import ./account { mailed_code, sign_in_by_form }
import ./main { play }
import ./testing/screens { tiles }

test "a new farm gets from an invitation to the packing list, as README.md shows"
    with scenarios, test_tabs {
  set_time_limit(2m)
  play(() => {
    (office, since) = (open_tab("/"), checkpoint())
    sign_in_by_form(office, "farmer", "a-password")
    for pressed in ["People", "Invite someone"] { office.click(pressed) }
    office.type("Their name", "Ann")
    office.type("Their email", "ann@example.com")
    office.click("Invite")
    code = mailed_code("ann", since)

    for pressed in ["Weeks", "Plan a week"] { office.click(pressed) }
    for name in ["Kale", "Leeks"] {
      office.type("Add a vegetable", name)
      office.press("enter")
    }

    office.type("Kale per box", "2")
    office.type("Extras of Leeks", "2")
    for pressed in ["Save draft", "Post to members"] { office.click(pressed) }

    ann = open_tab("/reset#{code}", browser: "private")
    ann.type("Password", "anns-password")
    for pressed in ["Set password", "Sign in with it"] { ann.click(pressed) }
    sign_in_by_form(ann, "ann", "anns-password")
    expect tiles(ann, ".crate") == ["Kale ×2", "Leeks ×1"]
    for pressed in ["Give Kale", "Take Leeks", "Make this swap"] { ann.click(pressed) }
    expect ann.is_visible("1 point to spend")

    for pressed in ["Close swaps now", "Close them", "Packing"] { office.click(pressed) }
    expect office.is_visible("Pack 1 changed box")
    expect office.texts(css(".slip li > *")).chunks(3).map(line => line.join(", "))
      == ["Take out 1, Kale bunch, 1 in box", "Add 1, Leeks piece, 2 in box"]
    office.click("#1 Ann")
    expect office.is_visible("Packed by Farmer")
  })
}
