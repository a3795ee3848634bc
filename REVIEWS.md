# Reviews

## 2027-01-08, of c9108da

Three bugs, all in the layout. None was found in the rules, the computer, the review or the save. Open each code as `?bout=CODE`. Sizes are the window's, in Chromium.

### Bugs, worst first

**1. The winner's banner hides the finish.**

- Input: `pip-21-15r-38r-09r-43r-57r-26l-42r-3sl-43l-37r-w` at 1280 by 720 or 1366 by 650. Watch its replay to the end.
- Right: green is seen to come down into your right hand. The ticket's first case has it there "in the ring", and the finish is there to be watched.
- Seen: the banner, which is nearly opaque, lies over your right hand and Pip's left. Green's catch and Pip's blue are behind it, so the replay's last picture shows four of the six clubs. The board has all that it should.
- A longer name does the same at 1280 by 800, as in `vesper-871303-19l-33l-05l-49l-54l-0sr-33r-06l-1sr-37l-56l-24r-17r-03l-45l-25r`. On a phone it hides the flight instead: half a second after the last drop, that bout's three flying clubs are behind it at 844 by 390, and the first bout's green is at 390 by 800.

**2. A click on a slot's number can pick another club, and not throw.**

- Input: `friend-7-05l-25l-14l-37l`. Press Throw violet, and click or tap the "2" on the slot in Gold's left lane.
- Right: violet is thrown as a 2. The line says "Pick a numbered slot", and README.md that "a click or a tap always plays its own slot".
- Seen: no move is made. Pink is picked for a steal, and violet's slots go. A click on the slot's middle picks blue. That's at 1280 by 800, 1024 by 768 and 390 by 800. In a like position, only a fifth to a quarter of the slot took a click. It was seen only for a 2 onto clubs that can be stolen, which is a poor move anyway.

**3. A small phone held sideways has to scroll, and its text overlaps.**

- Input: `marlo-3308-03l-34l-14l-25r-1sr-43l-56l-4sr-17l-36r-25r-5sl-w-58l-w` at 568 by 320. Then Review, and Try again.
- Right: README.md says that in a wide window at most 544 pixels high, a duel, a replay or a try needs no scrolling.
- Seen: in the replay, the row of heights is printed over the key, and runs off the foot of the window. The try is 347 pixels high, with its key out of sight. At 800 by 304, about what a phone's address bar leaves, the try is 337 high and its Throw button is cut off. Every size tried from 340 high fit.

### For the owner to decide

- **Most finishes drop more clubs.** This is README.md's open question, and it's the usual case. In 256 of 302 bouts, a club came down in a full hand and fell, and in 119 the winner let one fall. Bug 3's bout ends with four clubs at Marlo's feet and a score of three. The ticket asks for each club to be collected.
- **A link can make up the computer's moves.** `vesper-8-13r-22l-07r-24r-55r-37l-w-29l-w` shows "You win!" against Vesper, who on beat 2 accepts two drops when one was enough. Nothing says that Vesper wouldn't have played so.
- **The slider's end does nothing during or after the finish.** A click there in a duel's finish doesn't pause, and the replay starts anyway. After a replay's finish, End leaves the clubs down. To see the last drop you have to move away and back.
- **U doesn't take back once a duel is over,** in the finish or the replay, though the Take back button does, and the Rules list U for it.

### What was tried

- Some 300 bouts against all four rivals were played in the built page, by pointer, keys, hints and take-backs, beside a separate model of the rules. The two agreed on the clubs, scores, slots, warnings, saves and finishes, and on over 900 review entries. The computer's 3,000 moves accepted no avoidable drop and missed no win, and over 300 tries that followed the hint all met their goals.
- 14,000 random presses and waits, across duels, replays, reviews and tries, gave no panic, stuck turn or wrongly replaced save.
- Double clicks on the buttons that change the screen, damaged links, full or blocked storage, no worker, keys under the Rules, and a bout of 3,006 beats with every height open all behaved.
- In a copy, a planted move for the computer was refused by the compiler, as README.md says.
- Not tried: a real phone, a screen reader, another browser, or listening to the sound.

## 2027-01-08, second review, of 100c90b

This one looked where the first didn't. It found two more bugs, both small and both in what the page shows. None was found in the rules or the save. The code hasn't changed, so the three above still stand.

### Bugs, worst first

**1. With high contrast on, both scores always show three crosses.**

- Input: `friend-7-05l-25l-14l-37l`, with forced colors, as a Windows contrast theme sets. In Chromium's DevTools, that's Rendering, and `forced-colors: active`.
- Right: Gold has no drops and Teal has one, and a player can see that. Three drops lose, so it's the number that matters most.
- Seen: in the dark theme, both corners show the same "✕ ✕ ✕", which reads as three drops each. In the light one, Teal's drop differs only by a faint disc behind its cross. The picked club's button, "Throw violet", can't be read either: it's black on near black, or white on white.

**2. Where clubs share a cell, a click on one's head picks its neighbor.**

- Input: the same code at 1280 by 800. Pink and blue are both due in Gold's left hand, at +2. Click pink's head, at 421, 611 in the window, where the pixel is pink.
- Right: pink is picked. README.md says that "a click on a club picks it".
- Seen: blue is picked, and the slot that's offered steals blue. Of pink's colored pixels, 17% pick blue at that size, 29% at 1024 by 768, and 38% at 768 by 1024. A click on a club's middle is right. Unlike the first review's bug 2, it needs no slot in the cell: it also happens among the four clubs in Teal's left hand in `friend-7-15l-25r-09r-38l-52r-16l-26r-44l-53l-w`.

### For the owner to decide

- **A screen reader isn't given the line's warnings as it moves from slot to slot.** With the code of bug 1, press the right arrow. The line says "Careful: you’d drop on your next beat", but the slot is named only "Throw a 2 to Gold’s left hand", and the line is neither announced nor tied to it. Nor does that name say which club is thrown. This was read from the markup and Chromium's accessibility tree.
- **A winning steal with nothing left in the air freezes the winner in mid-lunge,** under "STOLEN!" and mostly behind the banner, since there's no finish in which to step back. See `friend-7-19l-37r-04r-46r-55r-28l-02r-w-4sl-59l-33l-2sr-46r-22r-2sl-15r-24l-33r-02l-1sr` at 1280 by 800.

### What was tried

- The ring, frame by frame, in 48 random replays at 40 frames to a beat. No club jumped or left the picture, and every finish brought them all down.
- The save, after the browser's Back restored an older bout or the lobby from its cache, and in a tab that was frozen while another saved. A take-back never replaced the other bout, and the lobby offered the latest one.
- 274 taps with a finger's width on the middles of clubs and slots, at 390 by 800. The only miss was the first review's bug 2.
- The notes that the sound asks for, which matched one replay's moves and drops, and stopped when it was turned off.
- Enter held on Take back, Ctrl+U, a capital U, keys after the focused button is disabled, dragging the slider past both ends, and Copy link with no clipboard all behaved. A hint with every height open took 0.3 seconds on a processor slowed six times.
- The lobby, the Rules, duels, reviews and Show me were measured for overflow at 19 sizes from 320 by 568 to 3440 by 1400, with every height open, six clubs to steal, five drops for one juggler, and 180 beats. Nothing worse turned up than a slight sideways scroll at 320 wide, beside a desktop's scroll bar.
- Not tried: a real phone, screen reader or contrast theme, another browser, or listening to the sound.
