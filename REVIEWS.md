# Reviews

## 2027-01-08, at e6eb6d5

Each case begins at 9:00 AM with the form as it first opens, but for what it names.

### Bugs

1. **Blinds that are being typed as an exchange begins are recorded as a player's swap.**
   - *Input.* At 11:09:54 the screen says "Next: a break, then 300 / 600". Press *Change*, and type 250 and Enter, so that 11:10:00 falls between the 2 and the 5.
   - *Right answer.* Nobody has traded. The amount was typed for level 7, which hasn't begun, so it's either taken as that level's blinds or she's told that it wasn't. Even README.md's weaker rule, that the form "closes and sets nothing", allows no swap.
   - *What it did.* The form went without a word, and the rest of her keys went to Seat 1's count. The ledger has "Seat 1, 50 green, 13 black, +50", the case is down from 86 black to 73, and *Keep them for now* is gone. Seat 1 is passed over, and Seat 3's true count of 8 is refused as "more than is left on the table". *Recount* is the way back.
   - With 400 set already, typing 500 in the same way leaves 400 / 800, and records that Seat 1 handed in nothing.

### For the owner to decide

These were seen too, and may be meant.

1. **One wrong figure can end the game's blinds for good.** At 9:05, 50000 is accepted with no warning, though the whole table has 40,000. From 9:20 it's 50,000 / 100,000 "until someone wins", and only *End game* gets out of it. Should an amount that's more than the players hold be questioned?
2. **An exchange has no *Change* unless blinds were set before it.** If it outlasts the break, as at 11:21, then *Finish the exchange* or *Keep them for now* starts level 7 at once, at 300 / 600. She can set that level only if she thinks to pause first. Should an exchange always offer *Change*?
3. **A slow exchange closes entries too.** With entries through level 6, a player who's out at 11:09 can't rebuy during the exchange. Finish it at 11:21, and it's "Entries closed", so he had none of the break. Should he get a chance?
4. ***Let the clock choose* doesn't call off an exchange that her blinds brought forward.** Set 1,000 at 9:45, and clear it at 10:01. The 25s and 100s are still being retired, and level 4 is planned at 500 / 1,000, where the clock's own plan had 100 / 200. Only the schedule shows that. *Keep them for now* restores the plan, until someone has traded.
5. **An amount that isn't a round figure forces a rise that the plan doesn't need.** Set 1,000 at 9:05, and the blinds stay at 1,000 / 2,000 to the finish. Set 1,100, and the level after it is 1,500 / 3,000. Should the clock be able to hold at her figure?
6. **A game can be lost, or set back, without a word.** Killing Chromium lost the knockout and the set blinds of its last 3 seconds. A saved game that's cut short opens as the setup screen, with no message. A full storage, by contrast, is reported.

### What was tried

All of it was on the built page, in Chromium, with its clock moved by hand. Nothing else was found.

- The ticket's eight cases, 20 odd amounts, and odd names. Double clicks and taps on *Set* and *Cancel* at seven window sizes.
- 100 random rehearsals (1,582 levels, 952 settings, 63 exchanges and 234 entries), checked for blinds that fall, can't be paid or aren't those announced, and against a separate count of the case. Twenty more with nothing set showed just the same schedules as the build before this ticket.
- A game saved by that earlier build, two tabs, a week's pause, both changes of daylight saving time, and cases of up to eight colors of 9,999 chips, where no step took over a quarter of a second.
- Three slips planted in a scratch copy left every claim proved: a swap that names the wrong color, an entry that does, and a form that misreads a count. README.md now says that those jobs are only tested.

## 2027-01-08, a second look, at d9cac0f

The code is as it was for the review above, so that one's bug and questions still stand. Each case begins in the same way.

### Bugs

1. **An undo that's confirmed after an exchange has begun does nothing, and the host isn't told.**
   - *Input.* Allow entries through level 6. At 11:09, knock out Seat 3 and hand over a rebuy. At 11:09:55 press *Undo Seat 3's rebuy*. The page says "Seat 3 got 5 yellow. Put those back in the case." Do that, and press *Undo it* after 11:10:00.
   - *Right answer.* README.md ends undoing when an exchange begins, so the page should say that it's too late, and that Seat 3 keeps the chips, as *Hand over* says why it can't. Otherwise it should do what it offered. Either way, its count has to match the chips that it told her to move.
   - *What it did.* The question stayed up unchanged, and *Undo it* closed it with no message, just as when it works. Seat 3 is still in with "1 rebuy", and the page counts 45,000 on a table that has 40,000. There's no way back: the undo is gone even after *Keep them for now*. Once she knocks Seat 3 out again, the average stack is 6,428 where it should be 5,714, and the yellows are still shown in play.
   - A late arrival is left in the same way, with a seat and a turn in the exchange.
2. **A name that's being typed as entries close pauses the clock and turns off the sound.**
   - *Input.* Allow entries through level 1. At 9:19:55 click the late arrival's field, and type Joseph and Enter, so that 9:20:00 falls after "Jo".
   - *Right answer.* Joseph is too late, and level 2 runs, with its chimes. She was typing a name, and asked for neither a pause nor silence.
   - *What it did.* The field went, and the "s" and the "p" acted as shortcuts. A notice said that "Jo" may not have been saved, but nothing of those two. At 1280 by 800 the dial and the sound button were scrolled out of sight. Left alone, at 9:45 the clock was still at "Level 2, 20:00, Paused", and the next game was silent too. *Resume* and the sound button put it right, once she notices.

### For the owner to decide

1. **A rebuy can take away the evening's only exchange with no warning.** Choose the 300 set, nine players and entries through level 3, and rebuy Seats 1 and 2 at once. The second rebuy takes "Retire white 5s" out of the schedule, and the 5s are still in play at 12:55, at 800 / 1,600. The warning did come for all of the 200 and 500 sets' games that were tried. Should it come whenever a scheduled exchange is lost?
2. **A plan that doubles at every level can be called "Eased".** Pause from 9:05 to 11:05. The blinds then go 25, 50, 100, 200, 400 and 800, and the page says "Eased", because they end below the opening plan's 1,000. Should it say that the game will run late?
3. **Two single clicks lose work for good.** A preset replaces a case that was counted by hand, and its *Undo* is gone within 10 seconds. *New game* clears the results, and with them *Undo the last knockout*, without the question that *End game* asks. Should either be easier to take back?
4. **Setting the device's clock back lengthens the running level.** Put it back an hour at 9:25, and level 2 shows 74:59 "of 20 min". Should a level ever have more than its length left?

### What was tried

All of it was on the built page, in Chromium, with its clock moved by hand. Phones and tablets were only emulated. Nothing else was found.

- Typing *Home by* key by key, and the stacks that eight home-made cases and the three presets deal to 2 to 30 players.
- Rebuys until the case ran out, or to 30, in 21 games. Each paid just as many stacks as setup had said. In 60 more games where setup said that the small chips would stay all evening, up to three rebuys never scheduled an exchange.
- 64 random rehearsals of one to eight hours, with 331 knockouts. No knockout raised a planned blind, except twice, when one level went from 200 to 250 as others fell.
- Double clicks and taps at four window sizes: on a dialog's button with *Knock out* or *End the break* under it, on rows that move in an exchange, and through a whole exchange.
- The Back button after a change in another tab, sound and keys after a reload, the largest blinds through a reload, a save edited to have 10s and 25s, and long and right-to-left names at 320 pixels.
