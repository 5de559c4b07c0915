// Runs drawn changes to people and weeks through the server, and compares everyone's share, number
// and boxes with a plain roster. They all have one name, and none accepts their invitation.
import calls
import server/scenarios { TestClient, kill, start }
import ./account { signed_in }
import ./main { play }
import ./packing
import ./people { id_of }
import ./roles { Role }
import ./testing/farm { close_swaps, kale_plan, post_week, set_share }

type Guest = di | eve
type Change = invite(Role) | start_share | end_share | disable_for_a_while | withdraw
type Step = change(Guest, Change) | post | close_first | restart
type Steps = List<Step> where it.size <= 20

data Account { has_share: Bool = false, number: Int? = none }
data PostedWeek { id: Text, is_open: Bool = true, numbers: List<Int> }

data Roster {
  accounts: Map<Text, Account> = Map(),
  weeks: List<PostedWeek> = [],
  last_number: Int = 0,
}

fn Roster.set_share(edit self, name: Str, has_share: Bool) {
  edit account = @accounts.get(name) else never
  account.has_share = has_share
  if has_share and account.number is none {
    @last_number += 1
    account.number = @last_number
  }

  number = account.number else return
  for edit week in @weeks {
    if not week.is_open { continue }
    week.numbers.retain(other => other != number)
    if has_share { week.numbers.push(number) }
  }
}

fn change_account(farmer: TestClient, edit roster: Roster, name: Str, change: Change) {
  is_new = not roster.accounts.has(name)
  if is_new and change is not :invite(_) { return }
  match change {
    :invite(role) => {
      farmer.send(Server.people.invite("Sam Lee", "{name}@example.com", role))
      if is_new {
        roster.accounts[name] = Account {}
        roster.set_share(name, role is :member)
      }
    }
    :start_share | :end_share => {
      set_share(farmer, name, change is :start_share)
      roster.set_share(name, change is :start_share)
    }
    :disable_for_a_while => {
      for is_disabled in [true, false] {
        farmer.send(Server.people.set_disabled(id_of(farmer, name), is_disabled))
      }

      roster.set_share(name, false)
    }
    :withdraw => {
      farmer.send(Server.people.withdraw(id_of(farmer, name)))
      roster.set_share(name, false)
      _ = roster.accounts.swap_remove(name)
    }
  }
}

fn take_step(farmer: TestClient, edit roster: Roster, step: Step) {
  match step {
    :change(guest, change) => change_account(farmer, edit roster, guest.name, change)
    :post => roster.weeks.push(PostedWeek {
      id: post_week(farmer, kale_plan(4 + roster.weeks.size)),
      numbers: roster.accounts.values().filter(it => it.has_share).filter_map(it => it.number),
    })
    :close_first => if roster.weeks.find_where(week => week.is_open) is some(at) {
      close_swaps(farmer, roster.weeks[at].id)
      roster.weeks[at].is_open = false
    }
    :restart => {
      kill()
      start([])
    }
  }
}

fn compare(farmer: TestClient, roster: Roster) {
  for person in farmer.send(Server.people.list()) {
    account = roster.accounts.get(person.email.cut('@').0) else Account {}
    expect person.has_share == account.has_share and person.number == account.number
  }

  for week in roster.weeks {
    list = farmer.send(Server.packing.list(week.id)) else never
    expect list.boxes.map(box => box.number) == week.numbers.sorted()
  }
}

// Two weeks are open and two people are invited before the steps, so that each has work to do.
fn run_roster(steps: [Step]) {
  farmer = signed_in("farmer")
  opening: List<Step> = [
    :post, :post, :change(:di, :invite(:packer)), :change(:eve, :invite(:member)),
  ]
  var roster = Roster {}
  for step in opening + steps {
    take_step(farmer, edit roster, step)
    compare(farmer, roster)
  }
}

test "shares, numbers and boxes follow a plain roster" (steps: Steps) with scenarios {
  set_time_limit(5m)
  play(() => run_roster(steps))
}

test "shares, numbers and boxes follow the roster when any change is followed by any invitation"
    with scenarios {
  set_time_limit(2m)
  (guest, role) = (each(Guest.di, Guest.eve), each(Role.member, Role.packer, Role.farmer))
  change = each(Change.start_share, Change.end_share, Change.disable_for_a_while, Change.withdraw)
  play(() => run_roster([:close_first, :change(guest, change), :change(guest, :invite(role))]))
}
