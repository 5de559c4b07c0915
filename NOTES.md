# Notes

## Open questions
The brief leaves these open. Each has the answer that the app gives today.

- **Is one bunch of kale as good as another?** Yes. If someone takes the kale that you gave, you can't undo your swap. But if the table has enough other kale, or gets some later, you can.
- **Can a member give now and take later?** Yes. Points that they haven't spent last until that week's cutoff, and aren't carried into another week.
- **Who gets a box?** Anyone can create an account, but only those to whom a farmer has given a share get a box. A share is one box a week.
- **What if a crop fails after people have swapped it?** The app doesn't take back anyone's swap. Until the cutoff, the farmer can say so in the week's note.

## Rules that always hold

### Who may see and do what
- A **visitor** can only sign in or create an account.
- A **member** sees the weeks in which they have a box: that box, the swap table, and their own points and swaps. They never see who else gave or took something.
- A **packer** also sees each posted week's packing list, with names, and ticks boxes off.
- A **farmer** also plans and posts weeks, and gives out shares and roles. Only farmers see drafts and email addresses.
- Packers and farmers can have a share, and then swap like anyone else.

### Swaps
- Nobody takes more points than they've given up that week.
- No swap changes the farm's total of any vegetable.
- Nobody gives what isn't in their box, or takes what isn't on the table.
- A swap happens whole or fails whole.
- A swap can't be undone once someone else has taken what's needed to reverse it.
- A swap is undone at most once, and stays in its member's history.
- Nobody swaps from someone else's box, not even a farmer.
- Every swap that's shown as affordable would be accepted right then.

### Weeks
- Only a farmer sets what's in the standard box, what it's worth, the extras and the cutoff.
- Once a vegetable has been swapped, its points, its unit and its amount in the standard box are fixed.
- After the cutoff, nothing in a posted week changes, so packers can trust their list.
- Only a packer or a farmer ticks off a box, and only after the cutoff.
