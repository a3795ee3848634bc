# Stolen in Midair

A turn-based juggling duel, in a web page. The board is the next nine beats, with a lane for each of the four hands. Book more landings for your rival than they have hands, and then watch the whole bout again as continuous juggling, see where each drop was decided, and try it again.

It's written in Stet, whose pages are experimental. It has only been tried in Chromium.

    stet run --watch      # serves the page, and prints its address
    stet test --scripts   # needs Node 22.15 or later, and Chromium
    stet prove

## Playing

Choose one of three computer rivals, or a friend at the same screen. On your beat, pick a club, and then the slot on the timeline where it should land. The arrow keys and Enter do the same. There are hints and take-backs, the last bout that you moved in is saved, and a finished one has a link to its replay. Only a move of your own replaces one saved bout with another, so a take-back or the computer's reply in some other bout doesn't. Leaving a linked bout, by Rematch or New bout, takes it out of the address and leaves the save alone, so a reload shows the lobby.

One press of a key takes back once at most, however long it's held, and there's no Redo. The arrow keys repeat.

- **Throw.** A throw's height, from 2 to 9, is the number of beats until it lands. Odd heights go to either of your rival's hands, and even ones to either of yours. You start with a choice of three heights, and the one that you use goes to the back of your queue.
- **Steal.** A hand is free if it's empty and has nothing due on your next beat. In place of a throw, it may take a descending club that's due within two beats, from your rival or from your other hand. That earns one more choice of height for the rest of the bout, up to all eight.
- **Wait,** but only if you hold nothing.
- **Drop.** A club drops if it comes down in a full hand, or along with one that was thrown before it. Three drops lose.
- **Kick up.** When your beat finds both your hands empty, you get back one club that you dropped, in the hand that dropped it. A catch on that beat fills a hand, so there's then no kick-up. If you've dropped several, it's the first in the order orange, pink, blue, green, white, violet, no matter which fell first.

### The line under the board

It names the move that you last aimed at, by the pointer or the keys, or else the hint. When the pointer leaves, it goes back to the keyboard's slot. While the keyboard is on a slot or on the wait, Enter and Space play the move that the line names, but a click or a tap plays the slot that it's on.

The line adds the first of these that applies.

1. The move gives your rival their third drop on the very next beat: "That wins the bout!" Its slot is then marked as an open one.
2. You'd drop on your next beat.
3. It lands along with other clubs. In your rival's hand, the line says how many that makes, with the one that you throw. In your own, it warns of a double booking, however many there are.

### The board

Each lane is named for its hand, by just L or R on a board under 1,100 pixels wide, and each column for its distance from now.

For each juggler with a club on the floor, the one that's next to be kicked up lies under the name of the lane that it would fill, with an arrow. It's picked from the clubs that are on the floor at the beat on show, whether or not a kick-up is due, so a later drop can take its place. It shows in a duel and a replay, at every size. The key explains it, and a screen reader is told along with where that club is.

On the board, a click or a tap on any part of a club that you may pick picks it, and where two overlap, it's the one in front. Those clubs are drawn in front of any others. A near miss inside a club's halo, the dotted outline round it, picks it too. A slot's number lies over all of that, and always plays its slot, as does any other part of the slot that's outside those clubs and their halos.

### The finish

After the last drop, each club that's still in the air carries on to the hand that it's due in, and comes down on its own beat. Nobody throws, steals or kicks up. A hand still has room for just one club, so any other falls to the floor below it, but isn't counted, shouted or reviewed as a drop.

The board, its kick-up marks and what a screen reader is told of each club follow the ring. The scores, the commentary, the slider and the last "DROP!" stay as they were at the last drop, which is when the banner and the buttons come. The winner's banner has a line of its own below the ring's picture, so it never hides a club, or anything else.

- It plays wherever a bout ends: in a duel, a replay, a try and the lobby's show. A finished link or save opens as a duel that has just ended. A try that stops before its bout is over has no finish.
- In a duel or a try it keeps the duel's pace, or goes faster if that would take over two seconds. A duel's replay starts two and a half seconds after the last drop, or at once if you press Play.
- In a replay it goes at the chosen tempo, and Pause holds it. The lobby's show starts again a second after it.
- The slider ends at the last drop. Moving it there, or a Show me for that beat, pauses on the drop with the clubs still up, and Play then runs the finish. Once that's over, or if nothing was in the air, Play starts again from beat 1.
- Take back, Try again, Back to the review, Rematch and New bout all cut it short.

### The review

Every finished bout has a review, old links and saves included, which the replay's Review button opens. It has an entry for each beat on which either juggler dropped, in order.

- An entry's **goal** is to get through that beat with fewer drops in all than the juggler then had, and fewer than three. Winning earlier, while still under that number, meets it too.
- A move **saves** if its juggler can then be sure of the goal, whatever legal moves the rival makes.
- The **slip** is the latest of that juggler's four beats before the drop on which a saving move existed. Without one, there was no sure way out in the eight beats before. Entries may share a slip.

**Show me** pauses the replay at the slip, or at the drop if there's none. At a slip, the line names the move that was made and one that saves, always the same one, and the board frames and labels both, for as long as the replay is paused there. Of several saving moves, it's a win on the next beat, or else one that the board warns of least. The replay's slider has a mark for every drop and slip, and its key explains them.

### Trying again

A person's slip offers **Try again**, and the computer's doesn't. A try starts at the slip's beat, with the same rival and its goal on show. It stops as soon as the goal is met or missed, and starts no replay.

- On the trying juggler's beats, the hint is a saving move whenever there is one, and it still takes a win on the next beat. If nothing saves any more, it says so and gives a duel's hint.
- Take back works even once the try has stopped, but never goes before the slip.
- **Back to the review** returns to the finished bout, paused at the slip, with its review open.
- Nothing in a try changes the finished bout, the save or the address, so a reload ends it.
- Once it has stopped, **Play on** makes it an ordinary duel, unless the bout is over. Like a linked bout, that replaces the saved one at your next move, and any link stays in the address until it's saved.

### On a small screen

In a window that's wider than it's tall and at most 544 pixels high, such as a phone held sideways, the scores and the ring go beside the board, so that a duel, a replay or a try needs no scrolling. The lobby still does, and so may the review, or a window that's under 568 pixels wide or 304 high. The smallest windows have lower buttons, and at 344 pixels high or less, a replay leaves out its row of heights, and a try its key. In a narrow or squarish window, the scores go above the ring, clear of the clubs.

### With high contrast

With forced colors, as a Windows contrast theme sets, a drop is a filled circle with a cross, and one that's still to come is an empty circle. The picked club's button, the mover's corner and the replay's current height get the theme's highlight. The ring, the board and the key's samples of its marks keep their own colors, and a slot that double books the rival has a double border.

### Limits

- A sideways window that's under 568 pixels wide or 304 high may scroll.
- A link's moves only have to be legal, so one that was written by hand can show the computer making moves that it wouldn't choose.
- U doesn't take back once a duel is over, though the Take back button does.
- Once the finish has begun, the slider has to leave its end and come back to show the last drop.
- A screen reader isn't told the line's warning as it moves between slots.

### Where the brief was silent

The jugglers alternate beats, as in four-handed siteswap, which is why a throw's height decides whose hand it goes to. There's no height 1, since the rival couldn't answer it. A steal changes where a club lands but never when, so that throws stay exact. Without kick-ups, most trial bouts ran short of clubs and stalled. There's no limit on a bout's length.

## The rules that it keeps

These are proved for every bout and every legal move, unless a count of beats or drops grows too large for an Int. They're about the game's rules and answers. How the page shows them is only tested, as "Where the proofs stop" explains.

rulebook.stet states the rules of moves, drops and kick-ups a second time, without the code's helpers, and the code is proved against it.

**The clubs, up to the last drop** (bout.stet, rack.stet, promises.stet)

- **Every club is in exactly one hand, flight or place on the floor.** No hand holds two, and a club leaves a hand only by a throw.
- **A throw lands precisely its stated number of beats later,** even if it's stolen. It comes down in the hand that it was thrown to, or else in the last one that stole it.
- A move is allowed just when the rules above allow it. Making one never panics, and there's always one until the bout is over.
- A club drops just when its hand is full, or one that was thrown before it comes down there too. It then lies below that hand. So two that are due in one hand force a drop, unless one of those two is stolen.
- Each club that falls counts as one drop for the juggler who missed it, and a bout has a loser just when someone has three drops.
- A club leaves the floor just when a kick-up is due. It's the first of that juggler's in the clubs' fixed order, and goes to the hand above it.
- A queue has each height once, and starts with three choices. A throw sends its height to the back, and a steal adds one choice unless all eight are open. Nothing else changes either.

**The finish** (finish.stet)

- **Once the finish is over, no club is left in the air.** It ends with its last landing, at most eight beats after the last drop. A bout that isn't over has none.
- Each club that was in the air keeps its flight, and comes down on its own beat at the hand that it was due in. An empty hand collects the first club to reach it, or of several that come together, the first thrown. Any other club falls below that hand, so no hand holds two.
- A club that was in a hand or on the floor stays there.
- **Both jugglers' drops and heights, and so the winner, stay as they were at the last drop.** The finish changes no earlier beat.

**The computer and a duel's hint** (game.stet, opponent.stet, forecast.stet, next_beat_win.stet)

These hold for the moves that the computer chooses. A link's moves only have to be legal, so a link that was written by hand can show it making others.

- **The computer never accepts a drop on its next beat when a legal move would avoid it.** It doesn't count on your stealing the club for it.
- A move's **forecast** is how many clubs its juggler stands to drop on their next beat. No reply can make them drop more, and only a steal can make them drop fewer.
- The computer's move and the hint are legal, and no legal move has a lower forecast.
- Both take a win on the very next beat, whenever there is one, and their search always ends.
- The computer has a move just when it's its beat in an unfinished bout.
- Nothing on the page can choose its move for it, and a person's move is refused on its beat (app.stet).

**Replays, take-backs and links** (game.stet, codes.stet)

- A game's seed settles how it starts, and each beat follows from the one before by the legal move that's recorded for it. An illegal move changes nothing.
- A take-back undoes the last move that a person made and any reply by the computer, and nothing more.
- A game's code, which is what a link or a save holds, reads back as that very game.
- Reading a code never hangs or panics, however damaged it is.

**The review and its tries** (goal.stet, rescue.stet, certainty.stet, review.stet, contest.stet)

certainty.stet says what being sure of a goal means, by playing out every legal move of both jugglers, and the search is proved to give the same answer.

- There's one entry for each beat on which either juggler dropped, in order, with the goal that's given above.
- **After a move that's said to save, its juggler can reach the goal whatever the rival does. No later slip is overlooked, and there's said to be no sure way out only if there was none** on any of the four beats.
- The move that was made at a slip didn't save.
- **Following the hint from the start of a try always meets its goal,** whatever the rival does.
- On the trying juggler's beats, the hint saves whenever a move does, and otherwise it's a duel's hint, flagged as saving nothing. It always takes a win on the next beat.
- A slip can be tried just when it's a person's. The try starts from the bout's own moves up to the slip, and no move or take-back changes those or the rival. No move is made once its goal is met or missed.

**The board's warnings and marks** (honesty.stet, clubs.stet)

- **A move is said to win just when it ends the bout in the mover's favor,** and such a move is never rated as risky. Any other move is warned of a drop just when one is forecast.
- **When the line says that a move makes so many clubs due in one hand, that number is right.**
- Unless there's a win or a drop to tell of, every pass onto another landing gets that number, and a double booking is warned of just when you throw onto a landing of your own.
- A cell is rated red just when two or more clubs are due in it, or one is due on a full hand's very next beat.
- **The club that's named as next to be kicked up is the one that the rules would pick from those on the floor now,** with the hand above it. A juggler has one just when they have a club on the floor, and no other club ever comes back on the next beat.

### Where the proofs stop

- They say nothing of what the page shows, or when it acts. That it gives the computer its turn, shows the hint and offers every legal move is only tested.
- Starting a bout, making a move and reading a code are proved not to panic. For the rest, such as the computer's search, the review and the finish, the rules above hold for any answer that's given, but that there's no panic is only tested.
- That the searches and the line under the board try only legal moves is checked at run time, on every call.

These are only tested too:

- Where the clubs start, and that the first choices are two passes and a self.
- That a code made by an earlier version still means the same bout.
- Which color each club's number stands for, and so the kick-up's order in colors.
- That the timeline and the floor give each club its own spot, and which club is picked for you.
- That a click or a tap on a slot's number plays that slot, and that one on a club that you may pick picks that club. That's checked by the pixel, in four crowded bouts at five sizes.
- That each lane is named for its own hand, and each column for its distance from now.
- That the kick-up's mark has the proved club's color and lies at its hand's lane, and that a screen reader is told of that club.
- The commentary's words. That it has as many dropped clubs to name as were charged is proved.
- That a rival who looks further ahead plays better.
- That the animation has no jumps, and shows each club where the rules put it on every beat, the finish's included.
- That the page plays the finish to its end, where and how fast it does, that a duel's is over before its replay, and that the controls pause it or cut it short.
- **That the finish changes no review, link or save.** Its beats are worked out from a game, and never stored in one.
- That every club stays whole in the ring's picture and clear of the scores, and that a higher throw goes higher.
- That the winner's banner is whole, and covers none of the ring, the scores, the commentary, the board or the controls, in windows from 320 by 304 to 1400 by 1100.
- That a duel, a replay and a try fit a window that's held sideways, with no text over other text, at 36 sizes from 568 by 304 to 1400 by 544, with a mouse or a touch screen.
- That the drops, the buttons, the picked club and the key can be made out with forced colors, in Chromium's imitation of a dark theme and a light one.
- That the page puts the proved words and marks on the right cell, slot, wait or hint, however the keys and the pointer are mixed, and that Enter and Space play the move that the line names.
- That a held key takes back only once.
- **That reviewing and trying never change the finished bout, the save or the address, until Play on.** A try plays on a copy, which the code that saves never reads.
- That a try takes a person's moves and the computer's replies, and takes back as a duel does.
- The review's words, which clubs an entry names, the marks on the slider, the frames on the board, and that the page offers a try and shows its hint and its ending.
- That the save follows the last bout that you moved in, across links and tabs, and that a link leaves the address when you leave its bout.
- The rest of the page: the canvases, other words, keys, storage, and the controls for take-backs, links and replay.

The review's speed was only measured by hand, in Chromium on a desktop. It was ready in 0.2 seconds for the hardest of 7,000 generated bouts, most of them with every height open, and in 0.5 seconds for a bout of 10,000 beats. It's worked out in a worker, so the replay doesn't wait for it.

A test runs a replay with the sound on, but nothing checks what's heard. Nor does anything check the jugglers' faces, or the words in the ring's picture.

## The code

It's all in site/src. The scripts in test/ drive the built page in Chromium, for what Stet's own tests can't see.

| | |
|-|-|
| The rules | hands, rack, clubs, bout, game, codes, finish |
| The computer | outlook, opponent |
| The review and its tries | goal, rescue, review, contest |
| The rules again, for proofs | rulebook, certainty |
| Proofs that span several calls | promises, forecast, next_beat_win, honesty |
| Drawing | stage/ for the ring, board/ for the timeline, and ink |
| State and input | session, aiming, reviewing, commands, sound |
| Words and markup | words, commentary, app, views/ |

The page uses Stet's look, icons, dialog, toasts and shortcuts. It leaves out extra/undo, since a game already keeps every beat for its replay, and tooltips, since one would cover the neighboring slots. A slot is explained in the line below the board. The review is a list of at most five entries, in sentences, and not a table.
