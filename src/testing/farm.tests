// The farm that scenes start from, and the steps that they share.
import calls { Edit, Seen }
import time
import server/scenarios { TestClient, checkpoint, wait }
import ../../share/produce { Move, Offer }
import ../account { signed_in }
import ../boxes { MyBox }
import ../harvest { Report }
import ../packing { PackingList }
import ../people { id_of, invited }
import ../planning { Plan }
import ../shares
import ../shortfalls { BoxChange }
import ../skips
import ../swaps
import ./vegetables { corn, dill, giving, kale, leek, onions, taking, tomatoes }

// ## Plans

// A scene starts on Monday, March 1, just after 09:00 UTC.
pub fn march(day: Int) -> time.Date { time.Date.of(2027, 3, day) else panic("no such day") }

// Swaps close at 10:00 on the day that the scene starts, so `wait(1h)` closes them.
pub fn kale_plan(day: Int) -> Plan {
  Plan {
    pickup: march(day),
    cutoff: march(1).start_of_day() + 10h,
    note: "",
    offers: [kale, leek, corn],
  }
}

pub fn dill_plan(day: Int) -> Plan { Plan { ..kale_plan(day), offers: [dill, onions, tomatoes] } }

// ## Farms

// Ann, Bo, Cy and Di are members 1 to 4. The steps below act on `week`.
pub data Farm {
  farmer: TestClient,
  ann: TestClient,
  bo: TestClient,
  cy: TestClient,
  di: TestClient,
  week: Text,
}

// The plan has just been posted, and everyone has a standard box.
pub fn new_farm(plan: Plan = kale_plan(4)) -> Farm {
  farmer = signed_in("farmer")
  [ann, bo, cy, di] = ["Ann", "Bo", "Cy", "Di"].map(name => invited(name).0) else never
  Farm { farmer, ann, bo, cy, di, week: post_week(farmer, plan) }
}

// Ann has 3 Kale and 3 Corn, and Bo has 1 Kale, 2 Leek and 4 Corn. Swaps are still open.
pub fn farm_with_swaps() -> Farm {
  farm = new_farm()
  _ = farm.swap(farm.ann, [giving(1, leek), giving(1, corn), taking(1, kale)])
  _ = farm.swap(farm.bo, [giving(1, kale), taking(1, leek)])
  farm
}

// The same, once swaps have closed.
pub fn farm_at_cutoff() -> Farm {
  farm = farm_with_swaps()
  wait(1h)
  farm
}

// ## What a farmer does
// These don't take a Farm, so that a scene can also start with no members or no week.

// Returns the week's id.
pub fn post_week(farmer: TestClient, plan: Plan) -> Text {
  id = farmer.send(Server.planning.create(plan))
  post_draft(farmer, id)
  id
}

pub fn post_draft(farmer: TestClient, id: Str) {
  farmer.send(Server.planning.post(id, Seen.of(farmer.send(Server.planning.get(id)).plan)))
}

pub fn close_swaps(farmer: TestClient, id: Str) {
  farmer.send(Server.planning.close_now(id, Seen.of(farmer.send(Server.planning.get(id)).plan)))
}

pub fn set_offers(farmer: TestClient, id: Str, offers: List<Offer>) {
  plan = farmer.send(Server.planning.get(id)).plan
  _ = farmer.send(Server.planning.revise(id, Edit.of(plan, Plan { ..plan, offers })))
}

pub fn set_share(farmer: TestClient, name: Str, has_share: Bool) {
  farmer.send(Server.shares.set(id_of(farmer, name), has_share))
}

// ## What a member does and is sent

// Returns the swap's id.
pub fn Farm.swap(self, member: TestClient, moves: List<Move>) -> Text {
  member.send(Server.swaps.make(@week, moves))
}

pub fn Farm.skip(self, member: TestClient) { member.send(Server.skips.skip_week(@week)) }
pub fn Farm.get_box(self, member: TestClient) { member.send(Server.skips.get_box(@week)) }

pub fn box_of(member: TestClient, week: Text?) -> MyBox {
  member.send(Server.boxes.mine(week)) else panic("no box")
}

// These count each vegetable, in order of name, in the week that the member is first shown.
pub fn in_box(member: TestClient) -> List<Int> {
  box_of(member, none).shelves.map(shelf => shelf.in_box)
}

pub fn on_table(member: TestClient) -> List<Int> {
  box_of(member, none).shelves.map(shelf => shelf.on_table)
}

// Who is mailed because of this step, once for each mail.
pub fn mailed_by(step: fn()) -> List<Text> {
  wait(1m)  // for the mail of earlier steps
  since = checkpoint()
  step()
  wait(1m)
  names: List<Text> = ["ann", "bo", "cy", "di", "farmer"]
  names.flat_map(name => List.filled(since.outgoing_calls("MAIL {name}@example.com").size, name))
}

// ## Packing and shortfalls, which the farmer does here

pub fn Farm.packing_list(self) -> PackingList {
  @farmer.send(Server.packing.list(@week)) else panic("no list")
}

// Each box's differences from the standard one, as in "Bo: -2 Kale, 1 Leek".
pub fn Farm.slips(self) -> List<Text> {
  @packing_list().boxes.map(box => {
    "{box.name}: " + box.differences.map(line => "{line.change} {line.name}").join(", ")
  })
}

pub fn Farm.set_tick(self, name: Str, is_packed: Bool) {
  box = @packing_list().boxes.first_where(it => it.name == name) else panic("no box")
  @farmer.send(
    Server.packing.set_packed(box.member, @week, is_packed, box.packed_by, box.differences)
  )
}

pub data Recorded { id: Text, changes: List<Text> }

// Previews a shortfall and saves it, as the page would.
pub fn Farm.record(self, report: Report) -> Recorded {
  shown = @farmer.send(Server.shortfalls.preview(@week, report))
  id = @farmer.send(Server.shortfalls.record(@week, report, shown))
  Recorded { id, changes: described(shown.changes) }
}

// What a shortfall does to each box, as in "Bo -1 +2".
pub fn described(changes: [BoxChange]) -> List<Text> {
  changes.map(it => "{it.name} -{it.lost}" + if it.received > 0 { " +{it.received}" } else { "" })
}

pub fn Farm.take_back(self, id: Str) { @farmer.send(Server.shortfalls.take_back(@week, id)) }
