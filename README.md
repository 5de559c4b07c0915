# Swap Table

A web app for a weekly farm box, whose members trade what they won't eat through a shared table.

- **A farmer** plans the standard box, gives each vegetable its points, adds extras and posts the week. They get a harvest list, and give out shares and roles.
- **Members** are emailed when the box is posted. Until the cutoff they give and take, pick from the swaps that they can afford, and undo those that can still be reversed.
- **Packers** see how many standard boxes to fill and what differs in each of the others. They tick boxes off together, or print the list.

## Starting it

    ADMIN_EMAIL=you@example.com ADMIN_PASSWORD=choose-a-password stet run

Open http://127.0.0.1:8080 and sign in with those, as the farmer. Invite members under People, and then plan a week. Until mail is set up, each one is printed in the terminal.

To check it, run `stet prove --thorough` and `stet test --thorough --scripts`, which need Node 22.15 or later, Chromium and Python 3.10 or later.

## What's proved and what's tested
NOTES.md has the rules. These are proved:

- No member has taken more points than they've given up, and no box or table has less than none of anything. That holds for every week that's saved.
- A swap leaves the farm's total of each vegetable as it was, and either makes all its moves or changes nothing.
- The market accepts a swap exactly when it's well formed, the items are there at the terms that the member saw, and the member can pay.
- An undo is refused unless all that the member gave is on the table. If it's accepted, it puts back just what the swap moved.
- A farmer's edit keeps everyone's swaps, and the points, unit and standard amount of whatever has been swapped.
- Whichever call is made: nobody makes or undoes someone else's swaps, only farmers change a week's terms or a share, a posted week doesn't change after its cutoff, a swap is never removed from the history or changed once it's undone, and only packers and farmers tick off boxes, after the cutoff.

These are only tested:

- That the server hands the market the swap that was asked for, saves the result once through crashes and lost replies, and accepts an undo that's possible.
- That the swaps shown as affordable are accepted, and cover everything that the member could get.
- The packing list, the harvest list, the mail, and all that the screens show.
- Who can see what. The compiler checks that a swap's record can only be opened for its member, but a week holds everyone's boxes, so tests compare what outsiders are sent.

test/big_farm.sh runs 200 members and 30 vegetables through the built server.

## Reading the code
Start with src/market.stet and its two parts, which are the swapping itself. src/state.stet has what's saved and the rules for each change, and src/access.stet says who may see and do what. The screens are in site/src/, and share/ is what both sides use. A week is one row, which each swap rewrites, so this suits a farm with hundreds of members and not tens of thousands.

The page uses Stet's look, data table, dialogs, toasts, tabs, menus and combobox. The plan's rows are form fields and not the data table's grid, since that reports each cell as it's edited, and a plan is checked and saved whole.

## Putting it online
For a hosting service, run `stet release --verify --target x86_64-linux-gnu` and then `stet deploy docker`, which adds a Dockerfile and out/backup. Ship everything in out/, and give it these settings. `stet doc DEPLOY BACKUPS` has the rest.
- HOST=0.0.0.0 serves other machines, and PORT is 8080 by default. HOSTS lists the names that people call it by, separated by commas, such as notes.example.com or a router's nas.lan or nas.fritz.box. The server refuses any other, apart from an address or a local name such as localhost.
- STET_BEHIND_PROXY=https says that a proxy in front of it handles TLS. With no proxy, as on a local network, set it to `none`. Passwords and cookies then travel unencrypted.
- DATA is the folder that it saves in, which has to be on a disk that lasts. After the first start, set DATA_THERE=1, so that it won't start empty if that disk is missing. Back it up with `out/backup --from FOLDER --to NEW_FOLDER`, and never with cp.
- ADMIN_EMAIL and ADMIN_PASSWORD add a farmer. Use an address that's yours, since its mail can reset the password. If no farmer can sign in, a new address adds another. Any farmer can demote or disable the others.
- SMTP is the mail relay's HOST:PORT, and SMTP_LOGIN is user:password@HOST if it needs a login. MAIL_FROM is the sender's address, and SITE_URL is where a mail's links lead.
