# Notes

## Open questions
Each has the answer that the app gives today.

- **Can a farmer remove a box that outlasted its share and has since become standard?** Yes, by starting the share and ending it again. Disabling the account also removes it, though there's no share left to end. The alternative is that disabling leaves it to be packed.

## Rules that always hold

### Who may see and do what
- A **visitor** can only sign in or create an account.
- A **member** sees the weeks in which they have a box: that box, the swap table, and their own points, swaps and member number. They never see another's number, or who else gave or took something.
- A **packer** also sees each posted week's packing list, with names and member numbers, and ticks boxes off.
- A **farmer** also plans and posts weeks, and gives out shares and roles. Only farmers see drafts and email addresses.
- Packers and farmers can have a share, and then swap like anyone else.

### Shares and numbers
- Everyone who has a share has a box in every open week.
- Everyone who has a box has a member number that's theirs alone, and that never changes.
- Ending a share never changes the table, anyone else's box, anyone's history or a closed week.

### Swaps
- Nobody takes more points than they've given up that week.
- No swap changes the farm's total of any vegetable.
- Nobody gives what isn't in their box, or takes what isn't on the table.
- A swap happens whole or fails whole.
- A swap can't be undone once someone else has taken what's needed to reverse it.
- A swap is undone at most once, and stays in its member's history.
- A member's box is the standard one plus the swaps in their history that aren't undone. A swap's record is never rewritten, and one call makes or undoes at most one swap.
- Nobody swaps from someone else's box, and a farmer never takes back a member's swap.
- Every swap that's shown as affordable would be accepted right then.

### Weeks
- Only a farmer sets what's in the standard box, what it's worth, the extras and the cutoff.
- Once a vegetable has been swapped, its points, its unit and its amount in the standard box are fixed.
- Lowering the extras never takes members' gifts off the table.
- A posted week never becomes a draft again.
- After the cutoff, nothing in a posted week changes, so packers can trust their list. The names on it are people's current ones.
- Only a packer or a farmer ticks off a box, and only after the cutoff. The tick names whoever made it.

## Other rules
- There's at most one box for each pickup day, and several weeks can be open at once.
- A cutoff has to be in the future. The plan's form refuses one whose day, on that farmer's own clock, is after the pickup day, even if it was saved earlier and they're editing something else. Times are shown in the reader's own zone.
- A farmer can move a cutoff that hasn't passed, or close swaps early. A week that has closed can't be reopened.
- While a week is open, a farmer can add vegetables, and change extras that nobody has taken. Extras count as taken before members' gifts do. They can delete it until someone swaps.
- A vegetable is worth 1 to 99 points, and its amounts go up to 9,999. The standard box can't be empty.
- A vegetable that has been swapped stays fixed even if its crop fails or its terms were mistyped. Until the cutoff, a farmer can say so in the note, which packers' lists don't show.
- Vegetables of one kind are interchangeable, also for an undo. Any kale on the table will do to undo a gift of kale, even if whoever gave that kale then can't undo theirs.
- Spare points last until their week's cutoff, and aren't carried into another week.
- A member can make 500 swaps from one box, counting those that they've undone. After that they can only undo.
- A swap is refused if a vegetable's points or unit have changed since the member picked it.
- A swap also can't be undone while its member has given away what it brought, or spent the points that it left them.
- Each affordable swap that's listed takes one item, for spare points or for as few of one vegetable as will do. A mix of vegetables is only listed if nothing else is enough. Members can build any other swap themselves.
- A share is one box a week, which a farmer gives. Creating an account doesn't start one.
- Member numbers count from 1, in the order that people first get a share. None is used again, so someone whose invitation is withdrawn gets a new one if they're invited afresh.
- In data from before there were numbers, everyone who has a share, or a box in any week, gets one as the server starts.
- An invitation that creates a member's account starts their share at once, even before they accept. Sending one again sets their name and role, and leaves the share as it is.
- A new share adds a box to each open week. Ending a share, disabling the account or withdrawing its invitation removes each of those that's standard just then, even if its swaps were undone or cancel out. What was swapped stays fixed.
- If the share starts again while the week is open, the box comes back with its history, which still counts towards the 500 swaps.
- A box that differs from the standard outlasts its share, and its member can go on swapping unless they're disabled. It doesn't go by itself if it later becomes standard.
- People shows the pickup days of the open weeks in which someone without a share still has a box.
- A packer can take off someone else's tick, but only one that their screen was showing.
- A packing list has each box's member number beside its name, and lists equal names by number.
- A box whose swaps cancel out is packed as a standard one.
- A member is first shown the next week that's open, and a packer the next to be picked up. Once a member picks something, their screen stays on that week, even if it closes.
- A new plan starts as a copy of the latest, moved on by whole weeks and without its note.
- A plan that hasn't been saved stays on the farmer's device until they save or cancel it.
- Posting a week emails those who have a share then, unless they've turned that off. Each mail has its member's number. Later changes send no mail.
