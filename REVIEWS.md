# Reviews

## 2027-01-08, at e6eb6d5

Each case begins at 9:00 AM with the form as it first opens, but for what it names.

### Bugs

1. **Blinds that are being typed as an exchange begins are recorded as a player's swap.**
   - *Input.* At 11:09:54 the screen says "Next: a break, then 300 / 600". Press *Change*, and type 250 and Enter, so that 11:10:00 falls between the 2 and the 5.
   - *Right answer.* Nobody has traded. The amount was typed for level 7, which hasn't begun, so it's either taken as that level's blinds or she's told that it wasn't. Even README.md's weaker rule, that the form "closes and sets nothing", allows no swap.
   - *What it did.* The form went without a word, and the rest of her keys went to Seat 1's count. The ledger has "Seat 1, 50 green, 13 black, +50", the case is down from 86 black to 73, and *Keep them for now* is gone. Seat 1 is passed over, and Seat 3's true count of 8 is refused as "more than is left on the table". *Recount* is the way back.
   - With 400 set already, typing 500 in the same way leaves 400 / 800, and records that Seat 1 handed in nothing.

### For the owner to decide

These were seen too, and may be meant.

1. **One wrong figure can end the game's blinds for good.** At 9:05, 50000 is accepted with no warning, though the whole table has 40,000. From 9:20 it's 50,000 / 100,000 "until someone wins", and only *End game* gets out of it. Should an amount that's more than the players hold be questioned?
2. **An exchange has no *Change* unless blinds were set before it.** If it outlasts the break, as at 11:21, then *Finish the exchange* or *Keep them for now* starts level 7 at once, at 300 / 600. She can set that level only if she thinks to pause first. Should an exchange always offer *Change*?
3. **A slow exchange closes entries too.** With entries through level 6, a player who's out at 11:09 can't rebuy during the exchange. Finish it at 11:21, and it's "Entries closed", so he had none of the break. Should he get a chance?
4. ***Let the clock choose* doesn't call off an exchange that her blinds brought forward.** Set 1,000 at 9:45, and clear it at 10:01. The 25s and 100s are still being retired, and level 4 is planned at 500 / 1,000, where the clock's own plan had 100 / 200. Only the schedule shows that. *Keep them for now* restores the plan, until someone has traded.
5. **An amount that isn't a round figure forces a rise that the plan doesn't need.** Set 1,000 at 9:05, and the blinds stay at 1,000 / 2,000 to the finish. Set 1,100, and the level after it is 1,500 / 3,000. Should the clock be able to hold at her figure?
6. **A game can be lost, or set back, without a word.** Killing Chromium lost the knockout and the set blinds of its last 3 seconds. A saved game that's cut short opens as the setup screen, with no message. A full storage, by contrast, is reported.

### What was tried

All of it was on the built page, in Chromium, with its clock moved by hand. Nothing else was found.

- The ticket's eight cases, 20 odd amounts, and odd names. Double clicks and taps on *Set* and *Cancel* at seven window sizes.
- 100 random rehearsals (1,582 levels, 952 settings, 63 exchanges and 234 entries), checked for blinds that fall, can't be paid or aren't those announced, and against a separate count of the case. Twenty more with nothing set showed just the same schedules as the build before this ticket.
- A game saved by that earlier build, two tabs, a week's pause, both changes of daylight saving time, and cases of up to eight colors of 9,999 chips, where no step took over a quarter of a second.
- Three slips planted in a scratch copy left every claim proved: a swap that names the wrong color, an entry that does, and a form that misreads a count. README.md now says that those jobs are only tested.
