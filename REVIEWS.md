# Reviews

## 2027-01-08, of c9108da

Three bugs, all in the layout. None was found in the rules, the computer, the review or the save. Open each code as `?bout=CODE`. Sizes are the window's, in Chromium.

### Bugs, worst first

**1. The winner's banner hides the finish.**

- Input: `pip-21-15r-38r-09r-43r-57r-26l-42r-3sl-43l-37r-w` at 1280 by 720 or 1366 by 650. Watch its replay to the end.
- Right: green is seen to come down into your right hand. The ticket's first case has it there "in the ring", and the finish is there to be watched.
- Seen: the banner, which is nearly opaque, lies over your right hand and Pip's left. Green's catch and Pip's blue are behind it, so the replay's last picture shows four of the six clubs. The board has all that it should.
- A longer name does the same at 1280 by 800, as in `vesper-871303-19l-33l-05l-49l-54l-0sr-33r-06l-1sr-37l-56l-24r-17r-03l-45l-25r`. On a phone it hides the flight instead: half a second after the last drop, that bout's three flying clubs are behind it at 844 by 390, and the first bout's green is at 390 by 800.

**2. A click on a slot's number can pick another club, and not throw.**

- Input: `friend-7-05l-25l-14l-37l`. Press Throw violet, and click or tap the "2" on the slot in Gold's left lane.
- Right: violet is thrown as a 2. The line says "Pick a numbered slot", and README.md that "a click or a tap always plays its own slot".
- Seen: no move is made. Pink is picked for a steal, and violet's slots go. A click on the slot's middle picks blue. That's at 1280 by 800, 1024 by 768 and 390 by 800. In a like position, only a fifth to a quarter of the slot took a click. It was seen only for a 2 onto clubs that can be stolen, which is a poor move anyway.

**3. A small phone held sideways has to scroll, and its text overlaps.**

- Input: `marlo-3308-03l-34l-14l-25r-1sr-43l-56l-4sr-17l-36r-25r-5sl-w-58l-w` at 568 by 320. Then Review, and Try again.
- Right: README.md says that in a wide window at most 544 pixels high, a duel, a replay or a try needs no scrolling.
- Seen: in the replay, the row of heights is printed over the key, and runs off the foot of the window. The try is 347 pixels high, with its key out of sight. At 800 by 304, about what a phone's address bar leaves, the try is 337 high and its Throw button is cut off. Every size tried from 340 high fit.

### For the owner to decide

- **Most finishes drop more clubs.** This is README.md's open question, and it's the usual case. In 256 of 302 bouts, a club came down in a full hand and fell, and in 119 the winner let one fall. Bug 3's bout ends with four clubs at Marlo's feet and a score of three. The ticket asks for each club to be collected.
- **A link can make up the computer's moves.** `vesper-8-13r-22l-07r-24r-55r-37l-w-29l-w` shows "You win!" against Vesper, who on beat 2 accepts two drops when one was enough. Nothing says that Vesper wouldn't have played so.
- **The slider's end does nothing during or after the finish.** A click there in a duel's finish doesn't pause, and the replay starts anyway. After a replay's finish, End leaves the clubs down. To see the last drop you have to move away and back.
- **U doesn't take back once a duel is over,** in the finish or the replay, though the Take back button does, and the Rules list U for it.

### What was tried

- Some 300 bouts against all four rivals were played in the built page, by pointer, keys, hints and take-backs, beside a separate model of the rules. The two agreed on the clubs, scores, slots, warnings, saves and finishes, and on over 900 review entries. The computer's 3,000 moves accepted no avoidable drop and missed no win, and over 300 tries that followed the hint all met their goals.
- 14,000 random presses and waits, across duels, replays, reviews and tries, gave no panic, stuck turn or wrongly replaced save.
- Double clicks on the buttons that change the screen, damaged links, full or blocked storage, no worker, keys under the Rules, and a bout of 3,006 beats with every height open all behaved.
- In a copy, a planted move for the computer was refused by the compiler, as README.md says.
- Not tried: a real phone, a screen reader, another browser, or listening to the sound.
