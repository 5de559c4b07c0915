import calls { Seen }
import test_tabs
import server/scenarios { checkpoint, last_as_reply, wait }
import ./account { joined, signed_in }
import ./main { play }
import ./people { id_of, invited }
import ./planning
import ./testing/farm { close_swaps, dill_plan, farm_at_cutoff, mailed_by, new_farm, post_week }
import ./testing/vegetables { chard, kale, short }

test "each member hears once that their box is posted, unless they'd rather not"
    with scenarios, test_tabs {
  play(() => {
    (farmer, _, _) = (signed_in("farmer"), invited("ann"), joined("stranger"))
    tab = invited("bo").0.open_tab("/account")
    tab.click("Email me when my box is posted or changed")
    tab.reload()
    expect not tab.is_checked("Email me when my box is posted or changed")

    since = checkpoint()
    week = post_week(farmer, dill_plan(4))
    farmer.send(Server.planning.post(week, Seen.of(dill_plan(4))))
    wait(1m)
    to_ann = since.outgoing_calls("MAIL ann@example.com")
    expect to_ann.size == 1
    expect since.outgoing_calls("MAIL bo@example.com").is_empty()
    expect since.outgoing_calls("MAIL stranger@example.com").is_empty()

    text = last_as_reply(to_ann).body
    expect text.lines().filter(line => line.starts_with("-"))
      == ["- 2 x Dill (bunch)", "- 3 x Onions (bulb)"]
    expect text.contains("https://app.example/?week={week}")
  })
}

test "a shortfall mails just those whose boxes it changes" with scenarios {
  play(() => {
    farm = farm_at_cutoff()
    expect mailed_by(() => _ = farm.record(short(1, "Kale"))).is_empty()
    expect mailed_by(() => _ = farm.record(short(2, "Kale"))) == ["bo", "cy"]
  })
}

test "taking back a shortfall mails the members whose boxes it had changed" with scenarios {
  play(() => {
    farm = farm_at_cutoff()
    of_leek = farm.record(short(5, "Leek", instead: kale.item())).id
    of_corn = farm.record(short(4, "Corn")).id
    expect mailed_by(() => farm.take_back(of_corn)) == ["ann"]
    expect mailed_by(() => farm.take_back(of_leek)) == ["bo", "cy", "di"]
  })
}

test "those who've turned mail off or are disabled go short, but aren't mailed" with scenarios {
  play(() => {
    farm = farm_at_cutoff()
    farm.ann.send(Server.announcements.set_wanted(false))
    farm.farmer.send(Server.people.set_disabled(id_of(farm.farmer, "Cy"), true))
    var id = ""
    expect mailed_by(() => id = farm.record(short(9, "Kale")).id) == ["bo", "di"]
    expect mailed_by(() => farm.take_back(id)) == ["bo", "di"]
  })
}

test "a mail about a shortfall describes its member's own box" with scenarios {
  play(() => {
    (farm, since) = (farm_at_cutoff(), checkpoint())
    id = farm.record(short(9, "Kale", instead: chard)).id
    wait(1m)
    expect last_as_reply(since.outgoing_calls("MAIL bo@example.com")).body
        .lines()
        .filter(it => not it.is_blank())
      == [
        "1 × Kale was short, and 2 × Chard came instead.",
        "Your box now has:",
        "- 2 x Chard (bunch)",
        "- 4 x Corn (ear)",
        "- 2 x Leek (piece)",
        "Your member number is 2.",
        "See your box:",
        "https://app.example/?week={farm.week}",
        "To stop these emails:",
        "https://app.example/account",
      ]

    farm.take_back(id)
    wait(1m)
    text = last_as_reply(since.outgoing_calls("MAIL bo@example.com")).body
    expect text.starts_with("Nothing in your box is short after all.")
    expect text.lines().filter(it => it.starts_with("-"))
      == ["- 4 x Corn (ear)", "- 1 x Kale (bunch)", "- 2 x Leek (piece)"]
  })
}

test "each mail's subject names its week, and a member is told if their box is empty"
    with scenarios {
  play(() => {
    (since, farm) = (checkpoint(), new_farm())
    wait(1m)
    posting = last_as_reply(since.outgoing_calls("MAIL di@example.com"))
    expect posting.header("subject") == "Your box for March 4"

    close_swaps(farm.farmer, farm.week)
    for report in [short(9, "Kale"), short(6, "Leek"), short(16, "Corn")] {
      _ = farm.record(report)
    }

    wait(1m)
    change = last_as_reply(since.outgoing_calls("MAIL di@example.com"))
    expect change.header("subject") == "Your box for March 4 has changed"
    expect change.body.lines().has("Your box is now empty.")
  })
}
