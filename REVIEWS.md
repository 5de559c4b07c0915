# Reviews

## 2027-01-08, after "Let a member skip a week"
**No bug found.**

### What was tried
- **On the built server:** a stranger and a member calling what isn't theirs, and ADMIN_EMAIL set to a member's or an invited address. Eight callers at once made 5,600 random swaps, undos, skips, boxes after all and changes of share, in three weeks, two of which closed meanwhile. After a kill and a restart, each history, box, skip and harvest agreed.
- **At size:** 3,000 members, 30 vegetables, a pickup in the year 9999 and 12 shortfalls. No posting, shortfall or list took over 0.1 s. All the mail went out through a kill, one of them twice. The largest possible number missing was refused.
- **On the page:** lost replies to a swap and a skip, ticks while offline, an unsaved plan whose vegetable is then swapped, vegetable names with markup, accents and double spaces, 153 vegetables, print, and 480 random steps in three tabs. A short week's harvest list fits at 1,280 pixels. At 1,024 its last column still needs scrolling.

### For the owner to decide
Each was seen, and could hurt someone, but follows NOTES.md or README.md or could fairly be wanted. The worst is first. The farm is the ticket's: Ann, Bo, Cy and Di, each with 2 Kale, 1 Leek and 4 Corn.

1. **A member who'll be away can be unable to skip** (NOTES.md's open question). Ann gives 1 Corn, and Bo takes it for a Leek. Ann's skip is refused, and ending her share leaves her box on the list too. Adding 1 extra Corn lets her skip, but nothing tells her to ask for that, or tells the farmer that she tried. If Cy gives a Corn instead, Ann can skip and then Cy can't. Should the skip go through, with the difference picked?
2. **Two farmers can record the same shortfall twice.** Both preview 8 Corn missing, and then both save. Each box would lose 2 either time, so the second save is accepted, and every box loses all 4. It can be taken back, but both saves email the members. Should a save be refused if another shortfall has been recorded since its preview?
3. **A skip follows its week to another day, and goes if the week is deleted.** Cy skips March 4, and the farmer moves that pickup to March 11. Cy has no box on a day that he never skipped, and nobody is mailed. If the farmer instead deletes the week and posts it again, Cy has a box again. Should either warn the farmer, or tell the member?
4. **A mistyped pickup year can't be mended after the cutoff.** A week is posted for 2072-03-11, with a cutoff on 2027-03-08. Once it closes, it can't be edited or deleted. "Plan a week" then starts from 2072-03-18, and members and packers are shown that week whenever no other is coming. Should the form question a pickup that's long after its cutoff?
5. **Setting the server's clock back reopens a week that's being packed.** The farmer closes swaps, records 5 Kale missing, and ticks Bo's box. The clock goes back ten minutes. Cy can then skip, and Bo can give 2 Kale, which leaves his ticked box with -1 Kale on the list. Should a week stay closed once it has a tick or a shortfall?
6. **A packer can work out who has skipped,** from whose box is missing from the list. A packer can also be a member, and the ticket says that other members never learn it.
7. **An out-of-date screen can take off a tick by a packer of the same name.** One Sam ticks a box and unticks it, and another Sam ticks it. A third packer's untick, sent for the first tick, removes the second.
