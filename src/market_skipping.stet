// How a member goes without their box.
part of market

// Calls off the member's swaps, and takes away their box. As when a share ends, they stay in each
// crop's changes, at 0.
pub fn Market.skip(edit self, member: Str) {
  require @members.has(member)

  // It's accepted exactly when all that the member gave is on the table.
  claim succeeds == (old self).has_gifts_of(member)
  claim if fails { identical(self, old self) } else { @is_after_skip(old self, member) }
  claim keeps_others_swaps(old self, self, member)

  if @missing_gift(member) is some(crop) {
    fail Refusal.not_on_table(crop.offer.name, crop.on_table)
  }

  var crops = copy @crops
  for name, crop in @crops {
    invariant crops.keys() == @crops.keys()
    invariant every other, was in @crops {
      crops.get(other) is some(now)
        and now.is_after_move(
          was,
          member,
          if _rest.has(other) { 0 } else { -was.change_for(member) },
        )
    }

    invariant every who in @members {
      who == member or points_gained(crops, who) == points_gained(@crops, who)
    }

    change = crop.change_for(member)
    if change == 0 { continue }
    var restored = copy crop
    restored.move(member, -change)
    crops[name] = restored
  }

  @crops = crops
  _ = @members.swap_remove(member)
  _ = @skipped.add(member)
}

pub spec fn Market.has_gifts_of(self, member: Str) -> Bool {
  every _, crop in @crops { crop.on_table + (crop.changes.get(member) else 0) >= 0 }
}

// Whether what the member took is back on the table, what they gave is off it, their box is
// skipped, and nothing else has happened.
pub spec fn Market.is_after_skip(self, was: Market, member: Str) -> Bool {
  are_called_off = every name, earlier in was.crops {
    @crops.get(name) is some(crop)
      and crop.is_after_move(earlier, member, -(earlier.changes.get(member) else 0))
  }

  are_called_off and @crops.keys() == was.crops.keys() and every who: Text {
    @members.has(who) == (who != member and was.members.has(who))
      and @skipped.has(who) == (who == member or was.skipped.has(who))
  }
}

// The first vegetable that the member has given more of than the table has left.
fn Market.missing_gift(self, member: Str) -> Crop? {
  @crops.values().first_where(crop => -crop.change_for(member) > crop.on_table)
}

// This doesn't give them a box.
pub fn Market.forget_skip(edit self, member: Str) { _ = @skipped.swap_remove(member) }
