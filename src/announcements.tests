import calls { Seen }
import test_tabs
import server/scenarios { checkpoint, last_as_reply, wait }
import ./account { joined, signed_in }
import ./main { play }
import ./people { invited }
import ./planning { post_week, small_plan }

test "each member hears once that their box is posted, unless they'd rather not"
    with scenarios, test_tabs {
  play(() => {
    (farmer, _, _) = (signed_in("farmer"), invited("ann"), joined("stranger"))
    tab = invited("bo").0.open_tab("/account")
    tab.click("Email me when my box is posted")
    tab.reload()
    expect not tab.is_checked("Email me when my box is posted")

    since = checkpoint()
    week = post_week(farmer, small_plan())
    farmer.send(Server.planning.post(week, Seen.of(small_plan())))
    wait(1m)
    to_ann = since.outgoing_calls("MAIL ann@example.com")
    expect to_ann.size == 1
    expect since.outgoing_calls("MAIL bo@example.com").is_empty()
    expect since.outgoing_calls("MAIL stranger@example.com").is_empty()

    text = last_as_reply(to_ann).body
    expect text.lines().filter(line => line.starts_with("-"))
      == ["- 2 x Kale (bunch)", "- 3 x Onions (bulb)"]
    expect text.contains("https://app.example/?week={week}")
  })
}
