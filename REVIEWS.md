# Reviews

## 2027-01-08, after "Let a member skip a week"
**No bug found.**

### What was tried
- **On the built server:** a stranger and a member calling what isn't theirs, and ADMIN_EMAIL set to a member's or an invited address. Eight callers at once made 5,600 random swaps, undos, skips, boxes after all and changes of share, in three weeks, two of which closed meanwhile. After a kill and a restart, each history, box, skip and harvest agreed.
- **At size:** 3,000 members, 30 vegetables, a pickup in the year 9999 and 12 shortfalls. No posting, shortfall or list took over 0.1 s. All the mail went out through a kill, one of them twice. The largest possible number missing was refused.
- **On the page:** lost replies to a swap and a skip, ticks while offline, an unsaved plan whose vegetable is then swapped, vegetable names with markup, accents and double spaces, 153 vegetables, print, and 480 random steps in three tabs. A short week's harvest list fits at 1,280 pixels. At 1,024 its last column still needs scrolling.

### For the owner to decide
Each was seen, and could hurt someone, but follows NOTES.md or README.md or could fairly be wanted. The worst is first. The farm is the ticket's: Ann, Bo, Cy and Di, each with 2 Kale, 1 Leek and 4 Corn.

1. **A member who'll be away can be unable to skip** (NOTES.md's open question). Ann gives 1 Corn, and Bo takes it for a Leek. Ann's skip is refused, and ending her share leaves her box on the list too. Adding 1 extra Corn lets her skip, but nothing tells her to ask for that, or tells the farmer that she tried. If Cy gives a Corn instead, Ann can skip and then Cy can't. Should the skip go through, with the difference picked?
2. **Two farmers can record the same shortfall twice.** Both preview 8 Corn missing, and then both save. Each box would lose 2 either time, so the second save is accepted, and every box loses all 4. It can be taken back, but both saves email the members. Should a save be refused if another shortfall has been recorded since its preview?
3. **A skip follows its week to another day, and goes if the week is deleted.** Cy skips March 4, and the farmer moves that pickup to March 11. Cy has no box on a day that he never skipped, and nobody is mailed. If the farmer instead deletes the week and posts it again, Cy has a box again. Should either warn the farmer, or tell the member?
4. **A mistyped pickup year can't be mended after the cutoff.** A week is posted for 2072-03-11, with a cutoff on 2027-03-08. Once it closes, it can't be edited or deleted. "Plan a week" then starts from 2072-03-18, and members and packers are shown that week whenever no other is coming. Should the form question a pickup that's long after its cutoff?
5. **Setting the server's clock back reopens a week that's being packed.** The farmer closes swaps, records 5 Kale missing, and ticks Bo's box. The clock goes back ten minutes. Cy can then skip, and Bo can give 2 Kale, which leaves his ticked box with -1 Kale on the list. Should a week stay closed once it has a tick or a shortfall?
6. **A packer can work out who has skipped,** from whose box is missing from the list. A packer can also be a member, and the ticket says that other members never learn it.
7. **An out-of-date screen can take off a tick by a packer of the same name.** One Sam ticks a box and unticks it, and another Sam ticks it. A third packer's untick, sent for the first tick, removes the second.

## 2027-01-08, a second look
**Two bugs found.** The farm is the ticket's: Ann, Bo, Cy and Di, each with 2 Kale, 1 Leek and 4 Corn, and no extra Corn.

### Bugs
1. **A farmer can't take back extras that nobody has taken, if members traded that vegetable before the extras were added.**
   - Input: Ann gives 4 Corn, and Bo takes them for 2 Kale. The farmer then types 5 into Corn's extras by mistake, and saves. With no swap in between, they edit it back to 0.
   - Right answer: it's saved, and the harvest is 16 Corn again. NOTES.md lets a farmer "change extras that nobody has taken", and all 5 are still on the table. It also counts extras as taken before gifts, but there were no extras when Bo took Ann's Corn.
   - What it did: it refused, with "Members have already taken 4 of the extra Corn, so leave at least that many." The harvest list stays at 21 Corn, and the farmer is held to 4 extras that they may not have.
2. **A member who is picking is moved to another week's box, if they've pressed "My box" meanwhile.**
   - Input: March 4 and March 11 are open, with the same vegetables. Ann presses Give on Kale, then "My box" (or the "Swap Table" logo), and then Take on Leek. She's still on March 4, with both in her tray. That week then closes, at its cutoff or early.
   - Right answer: she sees March 4, marked "Closed". NOTES.md says "Once a member picks something, their screen stays on that week, even if it closes."
   - What it did: the screen turned into March 11's open box, and her tray went, with no message. When she picked the same two again and pressed "Make this swap", that changed her March 11 box, and March 4's stayed standard.

### What was tried
- **Mail, through a relay on the built server:** notes with control characters, lone dots and 600 emoji, 14 odd addresses, and ten recipients among 61 being refused, deferred or slow. The others' mail wasn't held up for more than 9 s.
- **Saved data:** the release before skips saved swaps, a shortfall, a tick and waiting mail, and this one kept them all. A store that was cut short, damaged or in use by another server was refused, and one behind a link opened.
- **At length:** 260 weeks of 250 members, with swaps and a shortfall in each. No list or save that I timed took over 0.1 s, and a restart took 1.3 s. Two farmers demoted each other at once 300 times, and one was always left.
- **On the page:** a swap and a shortfall saved through a two-minute outage, two farmers editing one plan, a shared browser, changing a substitute after its preview, slow ticks while changing weeks, an expired invitation, and printing in dark mode. A name with a 37-letter word spills out of its card on the packing list.

### For the owner to decide
Each was seen, and could hurt someone, but follows NOTES.md or could fairly be wanted. The worst is first.

1. **With one mail setting missing, mail about boxes is dropped for good.** The server starts with SMTP and MAIL_FROM but no SITE_URL, and the farmer records a shortfall. It's saved, and nobody is mailed, even after the setting is mended. The log only warns about joining, invitations and passwords. Should that mail wait, or the farmer be told?
2. **A box can change between being filled and being ticked, with no warning.** A packer's list shows Ann's box as standard, and they fill it. The farmer records 3 Kale missing, and the list redraws with Ann in a batch. The packer's tick is accepted, though the box has a Kale too many. Should a box that has just changed be marked?
3. **Deleting a posted week tells nobody.** Its members were mailed that they have a box, and get no mail when it goes. Should they?
4. **With pickups on two days in a row, packers are first shown yesterday's list.** At 08:00 UTC on Friday, March 5, a pickup day, Packing opens on Thursday's boxes, and so does a member's screen. That lasts until noon UTC. Should today's pickup come first?
5. **Closing swaps early moves the next plan's cutoff too.** A week that was due to close at 10:00 is closed at 09:01, and "Plan a week" then suggests 09:01. Should it copy the cutoff that was planned?
