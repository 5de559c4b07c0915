# Swap Table

A web app for a weekly farm box, whose members trade what they won't eat through a shared table.

- **A farmer** plans the standard box, gives each vegetable its points, adds extras and posts the week. They get a harvest list, see who has skipped, and give out shares and roles. If a crop comes up short after the cutoff, they record that on the week's screen, see who would go short, and can give a substitute.
- **Members** are emailed when the box is posted. Until the cutoff they give and take, pick from the swaps that they can afford, and undo those that can still be reversed. They can also skip the week, which calls off their swaps, and get their box after all. They're emailed again if a shortfall changes their box, which then shows what was short and what came instead.
- **Packers** see how many standard boxes to fill and what differs in each of the others. The list begins with any shortfalls, and has a batch for standard boxes that those changed in the same way. They tick boxes off together, or print the list.

Everyone gets a member number with their first share, which is on their box and beside their name on the packing list.

The plan's form refuses a cutoff after the pickup day, by the farmer's own clock. The server doesn't know their time zone, so its own limit is noon UTC on the day after pickup.

A plan can't be saved or posted if its pickup day is more than 31 days after its cutoff's day in UTC. Closing swaps early isn't limited by that. Once a week has closed, its pickup day can't be mended, so check it before the cutoff.

## Starting it

    ADMIN_EMAIL=you@example.com ADMIN_PASSWORD=choose-a-password stet run

Open http://127.0.0.1:8080 and sign in with those, as the farmer. Invite members under People, and then plan a week. Until mail is set up, each one is printed in the terminal.

To check it, run `stet prove --thorough` and `stet test --thorough --scripts`, which need Node 22.15 or later, Chromium and Python 3.10 or later.

## What's proved and what's tested
NOTES.md has the rules. The proofs take Stet's store and sign-in on trust, and say nothing of a call that panics, which saves nothing. These limits apply to all of them:
- They take each person's role as given. Who counts as a packer or a farmer, and that only a farmer gives out roles, are only tested.
- A cutoff goes by the server's clock. Setting that back past one reopens its week, unless the week has had a tick or a shortfall. Either of those seals it, and it then counts as past its cutoff for good.
- Where a rule says "the step that", it's proved of that part of the code. That the server uses the step at the right time is only tested.

### Whichever call is made
These are proved for every route and job, including any that's added, and are checked again on each save. None may skip its proof.

- Nobody makes or undoes someone else's swaps.
- Apart from shortfalls and skips, only its member's swaps and undos make a box differ from the standard one. Each is in their history, and moves just what that says. A farmer can still change the standard box until the cutoff, which changes everyone's.
- A swap is never removed or rewritten, and is undone at most once.
- Nobody makes more than 500 swaps from one box.
- Nobody but its member skips a box or gets it after all, and only while they have a share and before the cutoff. The only other ways for a skip to go are that their share ends or the week is deleted.
- A skip marks all of its member's swaps in that week as undone.
- A member number is never changed or removed.
- Only farmers change a week's terms, a share or someone else's name. Everyone decides about their own mail.
- No week is added, moved or posted with a pickup more than 31 days after its cutoff's day in UTC, except by closing its swaps early.
- A vegetable that has been swapped stays in its week, with the same points, unit and standard amount.
- A posted week never becomes a draft again, and its terms, swaps and skips don't change after its cutoff. Shortfalls are saved beside those, and its members' names can still change.
- A tick or a shortfall seals its week, and nothing else does. A sealed week's terms, swaps and skips never change, whatever the clock says, and it's never unsealed or deleted.
- Only packers and farmers tick off boxes, after the cutoff. A tick is for a real box, and names whoever made it.
- Only farmers record or take back a shortfall, from a posted week's cutoff until noon UTC on the day after pickup. Only a week's latest can be taken back, and none is rewritten.
- No shortfall that changes a ticked box is recorded or taken back.

These are proved in the same way, but aren't checked on each save:
- If everyone who has a share has a box in every open week that they haven't skipped, they still do afterwards.
- If everyone who has skipped an open week has a share, they still do afterwards. So ending a share forgets those skips.
- If everyone who has a share or a box has a number, they still do afterwards, and no two people ever get the same one.
- Nobody whose share ends is left just then with a standard box in an open week.
- If every week that has a tick is sealed, that's still so afterwards, and none of those weeks has changed.
- Each shortfall is in a sealed week, and takes only what the earlier ones left, from real boxes. So no box or leftover ever has less than none of anything, whatever the clock does.

Both lists are about changes, so nothing checks that the boxes and histories that an earlier release saved agree with each other.

### Swaps, plans, shares and ticks
Proved:
- In every week that's saved, no member has taken more points than they've given up, and no box or table has less than none of anything.
- A swap leaves the farm's total of each vegetable as it was, and either makes all its moves or changes nothing.
- A member's swap is accepted exactly when they have a box, the week is open, they've made fewer than 500, the swap has something in it and lists no vegetable twice, its items are there at the points and units that they saw, and they can pay. It's recorded as they asked for it.
- An undo is accepted exactly when the week is open, the swap is theirs and isn't undone yet, all that it moved can go back, and they wouldn't then owe points. It puts back just what the swap moved. Straight after a swap, all of it can go back.
- The step that applies a farmer's plan refuses it only if it would remove a swapped vegetable, change its points, unit or standard amount, or remove extras that have been taken. Otherwise the week has just the plan's vegetables, and keeps everyone's boxes, swaps and skips. Lowering the extras never takes members' gifts off the table. Those are the ones that were on it when extras were last added, and what boxes have given since.
- Changing a vegetable's extras doesn't change how many count as taken, and a move never counts more as taken than it takes off the table. Unless its member is putting back what they took or taking back what they gave, extras go before gifts, and a gift frees none.
- Posting a week gives a box to everyone who has a share.
- Starting a share gives its member a box in every open week that they haven't skipped, and changes nothing else in any week.
- Ending a share removes its member's box from an open week exactly when that's standard, and forgets their skip. It changes no table, terms, closed week, history or number, and nobody else's box, skip or share.
- The step that numbers old data leaves out nobody who has a share or a box.
- The step that seals an old week does so if it's posted and has a tick or has had a shortfall.
- Ticking or unticking a box changes no other tick. Someone else's tick only comes off if the page said that it was showing one in their name, which doesn't tell two packers of the same name apart.

Only tested: that a swap or an undo is saved once through races, crashes and lost replies; the other checks on a plan, and that it's saved; that posting gives a box to nobody else; which calls start or end a share, such as an invitation; and that nobody is numbered before their first share. No proof stops a farmer's call from adding or dropping a standard box in an open week, for someone whose share has ended.

### Skips
Proved:
- Nobody has both a box and a skip in one week. So a skipped box isn't counted in a posted week's harvest, isn't on the packing list, can't be ticked, and loses nothing to a shortfall.
- A member who hasn't skipped a week can do so exactly when it's open, they have a share and a box, and the table has enough of each vegetable to return what they gave. What they took goes back on the table, what they gave comes off it, and nobody else's box or skip changes.
- Getting a box after all is accepted exactly when the week is open, the member has a share, and they have a skip or a box in it. The box that comes back is standard, and the table doesn't change.
- A second press of either changes nothing. Neither changes a share, a number, any other week or its history.

Only tested: that neither sends mail; the reason that a refused skip gives; the farmer's list of who has skipped; and that a skip is saved whole through races and crashes.

### Shortfalls
Proved:
- Recording one adds what the farmer reported to that week, seals the week, and changes nothing else in the farm's tables. Its changes to boxes are those that the page said it was showing.
- A preview lists the shortfalls that the week has. A save is only accepted if the week's are still just those of the preview that the page sent back.
- No box loses an item while an unticked box that still has some should have gone first, by the four tests in NOTES.md.
- Each box gets the fewest of a substitute that cover the points that it lost, so it's never left worth less.
- The step that shares one out takes the leftovers first, both of the vegetable and of its substitute. It refuses exactly when the week lacks the vegetable, the leftovers and unticked boxes hold too few, or the substitute isn't allowed.
- Taking one back is accepted from a farmer exactly when it's between the cutoff and noon UTC on the day after pickup, it's the latest, and no box that it changed is ticked. It removes just that shortfall.
- A box is only ticked if the page said that it was showing the box's real contents.

Only tested: that a shortfall uses the right points and unit for the missing vegetable, and that a new substitute keeps those that the farmer gave it; that a valid shortfall or tick isn't refused; the number in a refusal; that the page sends what it was showing, and shows a refused save afresh; that a shortfall is saved once through races and crashes; and who is mailed.

### What people are shown
Proved:
- A member who asks for a posted week in which they have a box gets it, and a packer gets any posted week's list. A member who asks for a week that they've skipped is told so, and is sent no box and no table.
- The box, the number, the table and the spare points that a member is sent are their own, and are what's saved. After the cutoff, the table and the points are shown as they were then. The member is also sent all that's really in their box, and each shortfall that changed it and no other.
- Each swap that's listed as affordable in an open week is accepted, if nothing has changed since and the member has swaps left. There's one for everything on the table that the member could pay for.
- A packing list has each member's box once, with their number. The standard box plus its differences is that member's box after any shortfalls, and it has no differences exactly when it's standard. It also says rightly whether it was standard at the cutoff.
- For each vegetable on that list, what goes into boxes is the sum of all the members' boxes, and that plus what's left over is the planned harvest, less what's missing, plus what's picked as a substitute. The farmer's harvest list for a posted week has the same totals.

Only tested: the pickup day, cutoff and note that are shown; which week is shown first, and that a member stays on their tray's; which are marked as skipped among a member's weeks; that an affordable swap gives no more than it has to, and that none is shown at the limit; the tray's warnings; the history as it's shown, with its Undo buttons; the names, ticks, order, batches and summary of shortfalls on the packing list; the numbers and boxes under People; the number of boxes on a draft's harvest list; the mail; and all that the screens draw.

### Who can see what
Proved:
- Only packers and farmers get a packing list. Anyone who asks for their box in a week where they have none is sent no box and no table.
- Asking for a draft's box or packing list is just like asking for a week that doesn't exist.
- When a swap or an undo is refused for lack of items or points, the reason doesn't depend on who else gave, took or undid anything.
- A member's history of swaps can only be read for that member, or by the checks on each save.

Only tested, by comparing all that outsiders are sent with and without a secret: that no reply, including a box or a packing list, gives away an email address, another member's number, who gave, took or undid something, who went short, which other member has skipped, a draft, or the table of a week in which they have no box. A packer isn't told who has skipped, but can see whose box is missing from the list. Nothing checks how long a reply takes.

src/whole_week.tests compares drawn weeks of swaps and skips with a plain ledger, src/roster.tests does the same for invitations, shares and numbers, and src/extras.tests for the extras that can come off. src/picking.tests draws what a member presses while picking. src/short_weeks.tests compares drawn shortfalls with a plain shed, which takes items out one at a time. test/big_farm.sh runs 200 members and 30 vegetables through the built server, test/big_shortfall.sh has it share out a million missing items, and test/old_data.sh and test/old_weeks.sh start it on data from before there were numbers and seals.

## Reading the code
Start with src/market.stet and its three parts, which are the swapping and skipping themselves. src/state.stet has what's saved and the rules for each change, and src/access.stet says who may see and do what. src/harvest.stet lays a closed week's shortfalls over its market, and src/queue.stet and src/rationing.stet decide who goes short. src/affordable.stet, src/amounts.stet and src/privacy.stet are only proofs. The screens are in site/src/, and share/ is what both sides use. A week is one row, which each swap rewrites, so this suits a farm with hundreds of members and not tens of thousands.

The page uses Stet's look, data table, dialogs, toasts, tabs, menus and combobox. The plan's rows are form fields and not the data table's grid, since that reports each cell as it's edited, and a plan is checked and saved whole. A shortfall's vegetables are in plain selects and not the combobox, since they're picked from a week's short list. Those who've skipped are in a plain list and not a data table, since each is just one line.

## Putting it online
For a hosting service, run `stet release --verify --target x86_64-linux-gnu` and then `stet deploy docker`, which adds a Dockerfile and out/backup. Ship everything in out/, and give it these settings. `stet doc DEPLOY BACKUPS` has the rest.
- HOST=0.0.0.0 serves other machines, and PORT is 8080 by default. HOSTS lists the names that people call it by, separated by commas, such as notes.example.com or a router's nas.lan or nas.fritz.box. The server refuses any other, apart from an address or a local name such as localhost.
- STET_BEHIND_PROXY=https says that a proxy in front of it handles TLS. With no proxy, as on a local network, set it to `none`. Passwords and cookies then travel unencrypted.
- DATA is the folder that it saves in, which has to be on a disk that lasts. After the first start, set DATA_THERE=1, so that it won't start empty if that disk is missing. Back it up with `out/backup --from FOLDER --to NEW_FOLDER`, and never with cp. A release from before member numbers, shortfalls, skips or seals won't start on data that a later one has saved.
- ADMIN_EMAIL and ADMIN_PASSWORD add a farmer. Use an address that's yours, since its mail can reset the password. If no farmer can sign in, a new address adds another. Any farmer can demote or disable the others.
- SMTP is the mail relay's HOST:PORT, and SMTP_LOGIN is user:password@HOST if it needs a login. MAIL_FROM is the sender's address, and SITE_URL is where a mail's links lead.
