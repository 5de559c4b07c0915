# Swap Table

Swap Table is a web app for a farm that packs a weekly box of vegetables. Members give what they won't eat to a shared table, and spend its points on something that they will.

- **A farmer** plans the standard box, gives each vegetable its points, puts a few extras on the table and posts the week. They get a list of what to harvest. If a crop comes up short after the cutoff, they record a *shortfall*, see who would go short, and can give a substitute.
- **Members** are emailed when the box is posted. Until the cutoff they can swap, undo a swap, skip the week, or get their box after all. If a shortfall changes their box, it shows what they'll really get, what was short and what came instead.
- **Packers** see how many standard boxes to fill, and what differs in each of the others. Each box is listed by its member's name and number. They tick boxes off together, or print the list.

SPEC.md is the owner's brief, and NOTES.md has the rules in full.

## Trying a first week
Start the server from this folder. It saves in data/, and prints each mail in the terminal in place of sending it.

    ADMIN_EMAIL=you@example.com ADMIN_PASSWORD=choose-a-password stet run

1. Open http://127.0.0.1:8080, and sign in with that address and password. You're the farmer.
2. Under **People**, press **Invite someone**. Enter `Ann` and `ann@example.com`, leave her role as member, and press **Invite**.
3. Under **Weeks**, press **Plan a week**, and leave the days as they are. In **Add a vegetable**, type `Kale` and press Enter, and do the same for `Leeks`. Kale is worth 3 points, and Leeks 2. Set Kale's **Per box** to 2, and Leeks' **Extras** to 2. Press **Save draft**, and then **Post to members**.
4. Find Ann's invitation in the terminal, and open its link, which has `/reset#` in it, in a private window. Enter a password, press **Set password** and **Sign in with it**, and sign in as `ann@example.com`.
5. Ann's box has 2 Kale and 1 Leek. Press **Give** on Kale, **Take** on Leeks, and **Make this swap**. She has 1 point left to spend.
6. Back in the farmer's window, press **Close swaps now** and **Close them**, and open **Packing**. It says "Pack 1 changed box". The slip for #1 Ann says to take out 1 Kale and add 1 Leek, and you can tick it off.

## Limits
- The plan's form refuses a cutoff after the pickup day, by the farmer's own clock. The server doesn't know their time zone, so its own limit is noon UTC on the day after pickup.
- A plan can't be saved or posted if its pickup day is more than 31 days after its cutoff's day in UTC. Closing swaps early isn't limited by that.
- Once a week has closed, its pickup day can't be mended, so check it before the cutoff.
- A cutoff goes by the server's clock. Setting that back past one reopens its week, unless the week has had a tick or a shortfall.
- A packer isn't told who has skipped, but can see whose box is missing from the list.
- Two packers of the same name aren't told apart, so a screen that's out of date can take off either one's tick.
- A week is one row, which each swap rewrites. That suits a farm with hundreds of members, and not tens of thousands.

## What's proved and what's tested
To check it all, run `stet prove --thorough` and `stet test --thorough --scripts`, which need Node 22.15 or later, Chromium and Python 3.10 or later.

The proofs take Stet's store, its sign-in and each person's role on trust. They say nothing of a call that panics, which saves nothing.

### The rules in SPEC.md
These are proved:
- No member has taken more points than they've given up, in any week that's saved.
- A swap leaves the farm's total of each vegetable as it was.
- A swap makes all of its moves, or else changes nothing. That it's saved once through races, crashes and lost replies is only tested.
- An undo is refused while the table lacks any of what the swap gave. One that's accepted puts back just what the swap moved.
- Each swap that's listed as affordable is accepted, if nothing has changed since and the member has swaps left. One is listed for everything on the table that they could pay for.
- The packing list that the server sends has each box once, with exactly how it differs from the standard one, and its totals add up. How the page counts and groups those boxes is only tested.

### The other rules
These are proved of every route and job, including any that's added later, and are checked again on each save:
- Nobody makes or undoes another's swaps, or skips their box. Each swap and undo moves just what its member's history says.
- Only a farmer changes a week's terms, a share or a shortfall, and only a packer or a farmer ticks off a box.
- A vegetable that has been swapped keeps its points, unit and standard amount. A posted week's terms, swaps and skips don't change after its cutoff.
- A tick or a shortfall closes its week for good, whatever the clock says, and no shortfall changes a ticked box.

It's also proved that every route and job leaves everyone who has a share with a number of their own, and with a box in each open week that they haven't skipped, provided that this was so before. Nothing checks that the boxes and histories that an earlier release saved agree with each other.

These are proved of the code that does each job. Where that's just one step of a call, it's only tested that the server takes that step at the right time.
- A swap, an undo or a skip is refused only for the reasons in NOTES.md, or because it makes no sense, as when a swap is empty.
- Lowering the extras never takes members' gifts off the table.
- A skipped box isn't harvested, packed or reached by a shortfall.
- A shortfall takes the leftovers first, and then takes from boxes in the order that NOTES.md gives. A substitute covers the points that each box lost, though which points the missing vegetable is given is only tested.
- A member is sent their own box as it's saved. Only packers and farmers get a packing list, and asking for a draft's box or list is just like asking for a week that doesn't exist.

The rest is only tested, including all that the screens draw, the mail, who may give out roles, which calls start or end a share, most checks on a plan, the upgrade of older data, and which week is shown first. So is that no reply gives away an email address, or who else swapped, skipped or went short. Nothing checks what a reply's timing gives away.

## Reading the code
The server is in src/, the page is in site/src/, and share/ has what both use.

- Start with src/market.stet and its three parts, which do the swapping, skipping and stocking. src/crop.stet says where all of one vegetable is, and which extras have been taken.
- src/state.stet has what's saved. Its `State.rules` runs after every change, and leads to the src/*_rules.stet files, which have one subject each. src/packing_rules.stet has all that protects a ticked box.
- src/access.stet says who may see and do what, and src/routes.stet lists the files that the page can call.
- src/harvest.stet lays a closed week's shortfalls over its market, and src/queue.stet and src/rationing.stet decide who goes short.
- src/affordable.stet, src/amounts.stet and src/privacy.stet are only proofs.

Each .tests file is named for what it tests. Those that end in `_screens` go through the page, and those that end in `_model` compare drawn steps with a plain model. src/first_week.tests follows the example above, and src/testing/ has the farm and the vegetables that the tests share. The scripts in test/ run the built server, on a farm of 200 members and on data that earlier releases saved.

The page uses Stet's look, data table, dialogs, toasts, tabs, menus and combobox. The plan's rows are form fields and not the data table's grid, since that reports each cell as it's edited, and a plan is checked and saved whole. A shortfall's vegetables are in plain selects and not the combobox, since they're picked from a week's short list. Those who've skipped are in a plain list and not a data table, since each is just one line.

## Putting it online
For a hosting service, run `stet release --verify --target x86_64-linux-gnu` and then `stet deploy docker`, which adds a Dockerfile and out/backup. Ship everything in out/, and give it these settings. `stet doc DEPLOY BACKUPS` has the rest.
- HOST=0.0.0.0 serves other machines, and PORT is 8080 by default. HOSTS lists the names that people call it by, separated by commas, such as notes.example.com or a router's nas.lan or nas.fritz.box. The server refuses any other, apart from an address or a local name such as localhost.
- STET_BEHIND_PROXY=https says that a proxy in front of it handles TLS. With no proxy, as on a local network, set it to `none`. Passwords and cookies then travel unencrypted.
- DATA is the folder that it saves in, which has to be on a disk that lasts. After the first start, set DATA_THERE=1, so that it won't start empty if that disk is missing. Back it up with `out/backup --from FOLDER --to NEW_FOLDER`, and never with cp. A release from before member numbers, shortfalls, skips or seals won't start on data that a later one has saved.
- ADMIN_EMAIL and ADMIN_PASSWORD add a farmer. Use an address that's yours, since its mail can reset the password. If no farmer can sign in, a new address adds another. Any farmer can demote or disable the others.
- SMTP is the mail relay's HOST:PORT, and SMTP_LOGIN is user:password@HOST if it needs a login. MAIL_FROM is the sender's address, and SITE_URL is where a mail's links lead.
