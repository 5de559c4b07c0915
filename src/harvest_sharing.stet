// How a new shortfall is shared out.
part of harvest

// What a farmer says is missing. The substitute may be one of the week's vegetables, or a new one.
pub data Report { vegetable: Text, missing: Missing, substitute: Item? }

pub type ReportRefusal =
  | not_this_week(name: Text)
  | too_few(name: Text, held: Int)
  | substitute_is_short(name: Text)
  | substitute_differs(listed: Item)

// `queue` has the members whose boxes can be changed. Of those who have lost equally few points,
// the first goes short.
pub fn Harvest.share_out(self, id: Str, report: Report, queue: [Text]) -> Shortfall {
  Report { vegetable: name, missing, substitute } = report
  crop = @crop(name) else fail ReportRefusal.not_this_week(name)
  if substitute is some(item) { @check_substitute(item, name) }

  holders =
    queue.map(member => Holder { held: @in_box(name, member), points_lost: @points_lost(member) })

  held = @left_over(name) + holders.sum(holder => holder.held)
  if missing > held { fail ReportRefusal.too_few(name, held) }

  vegetable = crop.offer.item()
  counts = ration(holders, vegetable.points, max(0, missing - @left_over(name)))
  var lost = Map<Text, Int>()
  for at, member in queue { lost[member] = counts[at] }
  spare = substitute.map(item => @left_over(item.name)) else 0
  Shortfall(id, vegetable, missing, substitute, lost, spare)
}

// Names are compared as they are in a plan, so that "kale" can't pass for something other than
// Kale.
fn Harvest.check_substitute(self, item: Item, missing_name: Str) {
  key = unicode.name_key(item.name)
  for crop in @sorted_crops() {
    name = crop.offer.name
    if unicode.name_key(name) != key { continue }
    if name == missing_name or @shortfalls.any(shortfall => shortfall.vegetable.name == name) {
      fail ReportRefusal.substitute_is_short(name)
    }

    if crop.offer.item() != item { fail ReportRefusal.substitute_differs(crop.offer.item()) }
  }
}
