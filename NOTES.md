# Notes

## Open questions
None.

## Rules that always hold

### Who may see and do what
- A **visitor** can only sign in or create an account.
- A **member** sees the weeks in which they have a box: that box, the swap table, and their own points, swaps and member number. They also see the weeks that they've skipped, with no table. They never see another's number or box, who else gave, took or went short of something, or who else has skipped.
- A **packer** also sees each posted week's packing list, with names and member numbers, and ticks boxes off.
- A **farmer** also plans and posts weeks, records shortfalls, and gives out shares and roles. Only farmers see drafts, email addresses and the list of who has skipped a week.
- Packers and farmers can have a share, and then swap like anyone else.

### Shares and numbers
- Everyone who has a share has a box in every open week that they haven't skipped.
- Everyone who has a box has a member number that's theirs alone, and that never changes.
- Ending a share never changes the table, anyone else's box, anyone's history or a closed week.

### Skips
- Nothing is picked or packed for a member in a week that they've skipped, and no shortfall reaches them.
- Only the member skips a week or asks for their box after all, only while they have a share, and only before its cutoff.
- Skipping never changes their share, their number, any other week or anyone else's box.
- Ending a share forgets its skips in open weeks, and no others.

### Swaps
- Nobody takes more points than they've given up that week.
- No swap changes the farm's total of any vegetable.
- Nobody gives what isn't in their box, or takes what isn't on the table.
- A swap happens whole or fails whole.
- A swap can't be undone once someone else has taken what's needed to reverse it.
- A swap is undone at most once, and stays in its member's history.
- Until a shortfall changes it, a member's box is the standard one plus the swaps in their history that aren't undone. A swap's record is never rewritten, and one call makes or undoes at most one swap, except that a skip undoes all of its member's in that week.
- Nobody swaps from someone else's box, and a farmer never takes back a member's swap.
- Every swap that's shown as affordable would be accepted right then.

### Weeks
- Only a farmer sets what's in the standard box, what it's worth, the extras and the cutoff.
- Once a vegetable has been swapped, its points, its unit and its amount in the standard box are fixed.
- A farmer can take off extras that nobody has taken, but never a member's gift.
- No plan is saved or posted with a pickup day more than 31 days after its cutoff's day in UTC. Closing swaps early isn't limited, and a week that was saved with a later pickup still works.
- A posted week never becomes a draft again.
- After the cutoff, only a shortfall changes a posted week. Its terms, swaps, skips, histories and spare points stay as at the cutoff, and the rules about swaps hold of that record. The names on its list are people's current ones.
- Once a week has had a tick or a shortfall, it's **sealed**: it stays closed for everyone, whatever the clock says, even if those are taken back. Every rule here then counts it as past its cutoff.
- Only a packer or a farmer ticks off a box, and only after the cutoff. The tick names whoever made it.

### Shortfalls
- Only a farmer records a shortfall or takes one back, from a posted week's cutoff until noon UTC on the day after pickup.
- For each vegetable, what's in the boxes plus what's left over is the planned harvest, less what's missing, plus what's picked as a substitute. No amount is negative.
- A box's contents never change while it's ticked, and no box has less than none of anything, whatever the clock does.
- A shortfall with a substitute never leaves a box worth fewer points than it was.
- A farmer only saves a shortfall on top of those that the week had at their preview.
- A saved shortfall is never shared out again. Only a week's latest can be taken back, and everything is then as if it had never been recorded, except that the week stays sealed.

## Other rules
- There's at most one box for each pickup day, and several weeks can be open at once.
- A cutoff has to be in the future. The plan's form refuses one whose day, on that farmer's own clock, is after the pickup day, even if it was saved earlier and they're editing something else. Times are shown in the reader's own zone.
- A farmer can move a cutoff that hasn't passed, or close swaps early. They can't reopen a week that has closed.
- In data from before there were seals, each week that has a tick, or has had a shortfall, is sealed as the server starts. A tick that had been taken off by then left no trace.
- While a week is open, a farmer can add vegetables, and change extras that nobody has taken. They can delete it until someone swaps.
- Added extras count as taken only as that vegetable leaves the table afterwards, even for an undo or a skip, and then before members' gifts do. That goes by each box's net change since extras were last added, so a member who puts some back frees them again. No more ever count as taken than boxes have over the standard one.
- Extras that an earlier release saved count as having been there before any swap.
- A vegetable is worth 1 to 99 points, and its amounts go up to 9,999. The standard box can't be empty.
- A vegetable that has been swapped stays fixed even if its crop fails or its terms were mistyped. Until the cutoff, a farmer can say so in the note, which packers' lists don't show.
- Vegetables of one kind are interchangeable, also for an undo. Any kale on the table will do to undo a gift of kale, even if whoever gave that kale then can't undo theirs.
- Spare points last until their week's cutoff, and aren't carried into another week.
- A member can make 500 swaps from one box, counting those that they've undone. After that they can only undo.
- A swap is refused if a vegetable's points or unit have changed since the member picked it.
- A swap also can't be undone while its member has given away what it brought, or spent the points that it left them.
- Each affordable swap that's listed takes one item, for spare points or for as few of one vegetable as will do. A mix of vegetables is only listed if nothing else is enough. Members can build any other swap themselves.
- A share is one box a week, which a farmer gives. Creating an account doesn't start one.
- Member numbers count from 1, in the order that people first get a share. None is used again, so someone whose invitation is withdrawn gets a new one if they're invited afresh.
- In data from before there were numbers, everyone who has a share, or a box in any week, gets one as the server starts.
- An invitation that creates a member's account starts their share at once, even before they accept. Sending one again sets their name and role, and leaves the share as it is.
- A new share adds a box to each open week. Ending a share, disabling the account or withdrawing its invitation removes each of those that's standard just then, even if its swaps were undone or cancel out. What was swapped stays fixed.
- If the share starts again while the week is open, the box comes back with its history, which still counts towards the 500 swaps.
- A box that differs from the standard outlasts its share, and its member can go on swapping unless they're disabled. It doesn't go by itself if it later becomes standard, but disabling the account then removes it, and so does starting the share and ending it again.
- People shows the pickup days of the open weeks in which someone without a share still has a box.
- Skipping calls off the member's swaps together: what they took goes back on the table, and what they gave comes off it. It goes by their box's net differences, so it's accepted even if one of those swaps couldn't be undone by itself.
- A skip is refused, and changes nothing, while the table lacks what its member gave. Their box is then still packed, unless someone gives more of the vegetable or a farmer adds extras, and they skip again.
- A swap that's called off shows as undone. It still counts towards the 500 swaps, and what it swapped stays fixed. A member can skip even after 500 swaps.
- Getting a box after all gives the standard box as it is then, with no spare points.
- Skipping a week that's skipped, or asking for a box that they have, changes nothing. Neither button sends mail, and a posting's mail that's still waiting isn't sent to someone who is skipping that week.
- A skip stays with its week when a farmer changes the plan, even its pickup day. Skips alone don't stop a week from being deleted.
- A skipped week is marked "Skipped" among its member's weeks, and shows their history. The farmer's screen for it lists who has skipped, in order of number.
- A packer can take off someone else's tick, but only one that their screen was showing.
- A packing list has each box's member number beside its name, and lists equal names by number.
- A tick is refused if the box's contents aren't what the packer's screen showed. It's accepted if they changed and then changed back.
- A box is packed as a standard one if its swaps and shortfalls cancel out. Boxes that were standard at the cutoff and now differ in the same way are one batch. Any other shows its net differences from the posted standard box.
- The packing list begins with the week's shortfalls, on screen and in print, and its boxes and totals are what's really to be packed.
- A member is first shown the next week that's open, even if they've skipped it, and a packer the next to be picked up.
- A member with something in their tray stays on its week, even if it closes, until they leave it themselves. "My box" and the logo lead to the week that's shown first, and keep the tray if that's the same one.
- A new plan starts as a copy of the latest, moved on by whole weeks and without its note, shortfalls or substitutes.
- A plan that hasn't been saved stays on the farmer's device until they save or cancel it.
- Posting a week emails those who have a share then, unless they've turned that off. Each mail has its member's number. Later changes to its plan send no mail.
- A shortfall is one vegetable, how many are missing (at least 1), and optionally a substitute. Each is applied to what the earlier ones left.
- Missing items come out of the leftovers first, and then one at a time from unticked boxes that still have any. If those hold too few, the shortfall is refused, with how many they hold. Each item comes from:
  1. the box that has lost the fewest points to shortfalls this week, whatever it got instead. Losing a substitute counts too;
  2. then one that had no more than the standard amount of the vegetable at the cutoff;
  3. then the member whose last loss in an earlier week, by pickup day, is longest ago, with never first. A loss counts even if it had a substitute;
  4. then the lowest member number.
- A substitute is one of the week's vegetables, including earlier substitutes, or a new one. It can't be the missing vegetable, or one that has a shortfall that week. A new one can't have the name of one that the week has, with other terms or another spelling.
- Each box gets the fewest of the substitute that cover the points that it lost to that shortfall, and pays no points. They come from the leftovers first, and the harvest list says how many more to pick.
- A farmer sees each box that a shortfall would change before they save it. If those changes or the week's shortfalls are different by then, the save is refused and they're shown afresh. That's so even if no box would change, but a shortfall that was recorded and taken back meanwhile doesn't count.
- A shortfall can't be taken back while a box that it changed is ticked.
- A member's final box shows what they'll really get, what was short in it, and what came instead.
- Recording or taking back a shortfall emails just those whose boxes it changes, unless they've turned mail off or are disabled. Each mail describes the box as it is when the mail is sent.
