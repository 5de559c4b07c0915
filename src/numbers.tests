import tasks
import test_tabs { css }
import server/scenarios { TestClient, checkpoint, kill, last_as_reply, start, wait }
import ./account { signed_in }
import ./main { play }
import ./market { small_market }
import ./people { id_of }
import ./testing/farm { march, new_farm, set_share }
import ./week { Week }

fn listed_number(farmer: TestClient, name: Str) -> Int? {
  (farmer.send(Server.people.list()).first_where(it => it.name == name) else never).number
}

test "people are numbered as they first get a share, and no number is used again"
    with scenarios, test_tabs {
  play(() => {
    farmer = new_farm().farmer
    farmer.send(Server.people.invite("gil", "gil@example.com", :member))
    expect listed_number(farmer, "gil") == 5
    farmer.send(Server.people.withdraw(id_of(farmer, "gil")))
    farmer.send(Server.people.invite("pat", "pat@example.com", :packer))
    expect listed_number(farmer, "pat") is none
    farmer.send(Server.people.invite("eve", "eve@example.com", :member))
    set_share(farmer, "pat", true)
    for has_share in [false, true] { set_share(farmer, "Ann", has_share) }
    kill()
    start([])

    // These are Ann, Bo, Cy, Di, Eve, the farmer and Pat.
    expect farmer.open_tab("/people").texts(css("td.member-number"))
      == ["#1", "#2", "#3", "#4", "#6", "", "#7"]
  })
}

test "People lists equal names by number, whoever joined first" with scenarios, test_tabs {
  play(() => {
    farmer = signed_in("farmer")
    for name in ["ann", "bo", "cy"] {
      farmer.send(Server.people.invite("Sam Lee", "{name}@example.com", :packer))
    }

    for name in ["bo", "cy", "ann"] { set_share(farmer, name, true) }
    expect farmer.open_tab("/people").texts(css("td.member-number")) == ["", "#1", "#2", "#3"]
  })
}

test "a member's own number is in their mail, and on their box, open or final"
    with scenarios, test_tabs {
  play(() => {
    (since, farm) = (checkpoint(), new_farm())
    wait(1m)
    for at, name in ["ann", "bo", "cy", "di"] {
      letter = last_as_reply(since.outgoing_calls("MAIL {name}@example.com")).body
      expect letter.lines().filter(line => line.contains("number"))
        == ["Your member number is {at + 1}."]
    }

    tab = farm.bo.open_tab("/")
    expect tab.is_visible("Open for swaps") and tab.is_visible("Your member number is 2.")
    wait(1h)
    tab.reload()
    expect tab.is_visible("Closed") and tab.is_visible("Your member number is 2.")
  })
}

test "in old data, whoever has a share or a box is numbered, and only once" {
  var db = State {}
  long_ago = Moment.epoch()
  for name in ["ann", "bo", "cy", "pat"] { db.names.insert(name, name) }
  for name in ["bo", "cy"] { db.shares.insert(name, long_ago) }
  db.weeks.insert("w", Week {
    pickup: march(4),
    cutoff: long_ago,
    note: "",
    is_posted: true,
    market: small_market(),
  })

  give_to_everyone(edit db)
  expect db.numbers.all().keys() == ["ann", "bo", "cy"]
  given = db.numbers.all().values()
  expect given.sorted() == [1, 2, 3]

  give_to_everyone(edit db)
  expect db.numbers.all().values() == given
}

test "people who are given shares at the same time get different numbers" with scenarios {
  play(() => {
    farmer = new_farm().farmer
    names = ["eve", "fay", "gil"]
    invitations = names.map(name => Server.people.invite(name, "{name}@example.com", :member))
    _ = simulate(only: [], () => tasks.map_index(names.size, i => farmer.post_call(invitations[i])))
    expect names.filter_map(name => listed_number(farmer, name)).sorted() == [5, 6, 7]
  })
}
