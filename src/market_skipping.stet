// How a member goes without their box.
part of market

// Calls off the member's swaps, and takes away their box. As when a share ends, they stay in each
// crop's changes, at 0.
pub fn Market.skip(edit self, member: Str) {
  require @members.has(member)

  if @missing_gift(member) is some(crop) {
    fail Refusal.not_on_table(crop.offer.name, crop.on_table)
  }

  var crops = copy @crops
  for name, crop in @crops {
    change = crop.change_for(member)
    if change == 0 { continue }
    var restored = copy crop
    restored.move(member, -change)
    crops[name] = restored
  }

  @crops = crops
  _ = @members.swap_remove(member)
  _ = @skipped.add(member)
}

// The first vegetable that the member has given more of than the table has left.
fn Market.missing_gift(self, member: Str) -> Crop? {
  @crops.values().first_where(crop => -crop.change_for(member) > crop.on_table)
}

// This doesn't give them a box.
pub fn Market.forget_skip(edit self, member: Str) { _ = @skipped.swap_remove(member) }
