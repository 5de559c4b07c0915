# Notes

## Rules that always hold

### Who may see and do what
- A **visitor** can only sign in or create an account.
- A **member** sees their own box, points, swaps and number, and the table of each week in which they have a box. They never see another's number or box, or who else gave, took, went short or skipped.
- A **packer** also sees each posted week's packing list. After the cutoff they tick boxes off, and each tick names whoever made it.
- A **farmer** can also pack. Only a farmer sets a week's terms, records or takes back a shortfall, gives out shares and roles, and sees drafts, email addresses and who has skipped.
- Only its member swaps from a box, undoes its swaps, skips it or gets it after all. Packers and farmers can have a share, and then do that like anyone else.

### Shares and skips
- Everyone who has a share has a box in every open week that they haven't skipped. Everyone who has a box has a member number that's theirs alone, and that never changes.
- Skipping a week, or getting its box after all, takes a share and ends at the cutoff. Nothing is picked or packed for a skipped box, and no shortfall reaches it.
- Neither a skip nor the end of a share changes anyone else's box. A skip changes no share, number or other week, and ending a share changes no table, history or closed week.

### Swaps
- Nobody takes more points than they've given up that week, gives what isn't in their box, or takes what isn't on the table.
- A swap happens whole or fails whole, and never changes the farm's total of any vegetable.
- A swap can't be undone once someone else has taken what's needed to reverse it. It's undone at most once, is never rewritten, and stays in its member's history.
- Until a shortfall changes it, a box is the standard one plus its member's swaps that aren't undone. One call makes or undoes at most one swap, except that a skip undoes all of its member's in that week.
- Every swap that's shown as affordable would be accepted right then.

### Weeks
- Once a vegetable has been swapped, its points, unit and standard amount are fixed, even if the swap is undone or its box goes. A farmer can take off extras that nobody has taken, but never a member's gift.
- No plan is saved or posted with a pickup day more than 31 days after its cutoff's day in UTC. A week that an earlier release saved with a later one still works.
- A posted week never becomes a draft again. After its cutoff only a shortfall changes it, and its terms, swaps, skips, histories and spare points stay as they were. The names on its list are people's current ones.
- Once a week has had a tick or a shortfall, it's **sealed**, even if those are taken back. It then counts as past its cutoff for good, whatever the clock says.

### Shortfalls
- A shortfall is only recorded or taken back from a posted week's cutoff until noon UTC on the day after pickup.
- For each vegetable, what's in the boxes plus what's left over is the planned harvest, less what's missing, plus what's picked as a substitute. No amount is negative.
- A box's contents never change while it's ticked. So a shortfall can't be taken back while a box that it changed is ticked.
- A shortfall with a substitute never leaves a box worth fewer points than it was.
- A shortfall is only saved on top of those that the week had at its preview, and is never shared out again. Only a week's latest can be taken back, and all but the seal is then as if it had never been recorded.

## Other rules

### Plans
- There's at most one box for each pickup day, and several weeks can be open at once.
- A vegetable is worth 1 to 99 points, and its amounts go up to 9,999. The standard box can't be empty. A note has up to 600 characters, and isn't on the packing list.
- A cutoff has to be in the future, and times are shown in the reader's own zone. The form's limit on a cutoff also applies to one that was saved earlier, when the farmer edits something else.
- While a week is open, a farmer can add vegetables, move its cutoff or close swaps early. They can delete it until someone swaps, even if some have skipped it. They can't reopen it.
- Extras count as taken as their vegetable leaves the table after they were added, even for an undo or a skip, and before members' gifts do. That goes by each box's net change since extras were last added, so putting some back frees them. No more count as taken than boxes have over the standard one. Extras that an earlier release saved count as having been there before any swap.
- A new plan starts as a copy of the latest, moved on by whole weeks and without its note, shortfalls or substitutes. Until it's saved or canceled, a plan stays on the farmer's device.

### Shares
- A share is one box a week. An invitation that creates a member's account starts one at once, and creating your own account doesn't. Inviting someone again only sets their name and role.
- Member numbers count from 1, in the order that people first get a share. None is used again, even after a withdrawn invitation.
- Ending a share, disabling the account or withdrawing its invitation forgets the member's skips in open weeks, and removes each open box that's standard just then. If the share starts again, the box comes back with its history.
- A box that differs from the standard one outlasts its share, and People lists its pickup day. Its member can go on swapping unless they're disabled. If it becomes standard, it only goes when the account is disabled, or the share starts and ends again.
- As the server starts on older data, it numbers everyone who has a share or a box, and seals each week that has a tick or has had a shortfall.

### Swaps and skips
- A member is first shown the next week that's open, even if they've skipped it. Once they put something in the tray or press a button about skipping, they stay on that week, even if it closes, until they leave it themselves. "My box" and the logo lead to the week that's shown first, and keep the tray if that's the same one.
- Each affordable swap that's listed takes one item, for spare points or for as few of one vegetable as will do. A mix is only listed if nothing else is enough. Members can build any other swap themselves.
- A swap is refused if a vegetable's points or unit have changed since the member picked it. Spare points aren't carried into another week.
- Any kale on the table will do to undo a gift of kale, even if whoever gave that kale then can't undo theirs. A swap can't be undone while its member has given away what it brought, or spent the points that it left them.
- A member can make 500 swaps in a week, counting those that were undone or called off, and those from before their share last started. After that they can only undo or skip.
- A skip puts back the box's net differences, even if one of its swaps couldn't be undone by itself, and those then show as undone. It's refused while the table lacks what its member gave.
- A skipped week is marked "Skipped", and shows its member's history but no table. The skip outlasts any change of plan, even of the pickup day. The farmer's screen lists skips by member number.
- Getting a box after all gives the standard box as it is then, with no spare points. A second press of that or of Skip changes nothing.

### Packing
- A packer is first shown the next week to be picked up. Its list begins with the shortfalls, on screen and in print, has what's really to be packed, and puts equal names in order of number.
- A box is packed as a standard one if its swaps and shortfalls cancel out. Boxes that were standard at the cutoff and now differ in the same way are one batch. Any other shows its net differences from the standard box.
- A tick is refused if the box's contents aren't then what the packer's screen showed. A packer can take off someone else's tick, but only one that their screen was showing.

### Shortfalls
- A shortfall is one vegetable, how many are missing (at least 1), and optionally a substitute. Each is applied to what the earlier ones left.
- Missing items come out of the leftovers first, and then one at a time from unticked boxes that still have any. If those hold too few, the shortfall is refused, with how many they hold. Each item comes from:
  1. the box that has lost the fewest points to shortfalls this week, whatever it got instead. Losing a substitute counts too;
  2. then one that had no more than the standard amount of the vegetable at the cutoff;
  3. then the member whose last loss in an earlier week, by pickup day, is longest ago, with never first. A loss counts even if it had a substitute;
  4. then the lowest member number.
- A substitute is one of the week's vegetables, including earlier substitutes, or a new one. It can't be the missing vegetable, or one that has a shortfall that week. A new one can't have the name of one that the week has, with other terms or another spelling.
- Each box gets the fewest of the substitute that cover the points that it lost to that shortfall, and pays no points. They come from the leftovers first, and the harvest list says how many more to pick.
- A farmer sees each box that a shortfall would change before they save it. If those changes or the week's shortfalls are different by then, the save is refused and they're shown afresh. One that was recorded and taken back meanwhile doesn't count.

### Mail
- Posting a week emails those who have a share then, unless they're skipping it when the mail is sent. Later changes to its plan send no mail, and nor does a skip or getting a box after all.
- Recording or taking back a shortfall emails just those whose boxes it changes, unless they're disabled. That mail describes the box as it is when it's sent.
- Each mail about a box has its member's number, and a member can turn them all off.
