# Stolen in Midair

This is a turn-based juggling duel in a web page, against the computer or a friend at the same screen. The board is the next nine beats, and each throw books a catch on it. You win by giving your rival more landings than they have hands. Afterward you can watch the bout as continuous juggling, see where each drop was decided, and try it again.

## Start it and make a move

You need Stet and Node 22.15 or later. This serves the page and prints its address:

    stet run --watch

That address opens the lobby, where you choose a rival. For a first move, add `?bout=pip-7` to it, which starts a bout against Pip, the gentlest of the three computer rivals.

1. The line under the board says "It’s your beat. Pick a numbered slot for orange to land in."
2. Press **Throw pink**, to throw your other club.
3. Click the slot marked **9** in the top lane, which is Pip's left hand. The page says "You passed pink at height 9."
4. Pip replies, the page says "Pip passed green at height 7.", and it's your beat again.

The arrow keys also go round the clubs and the slots, and Enter throws. H gives a hint, W waits and U takes back.

## The rules

The two jugglers take the beats in turn, for as long as the bout lasts. On your beat you throw, steal or wait.

- **Throw.** A throw's height, from 2 to 9, is the number of beats until it lands. Odd heights go to either of your rival's hands, and even ones to either of yours. You start with a choice of three heights, two odd and one even, and the one that you use goes to the back of your queue of all eight.
- **Steal.** A hand is free if it's empty and has nothing due on your next beat. It may take a descending club that's due within two beats, from your rival or from your other hand. That changes where the club lands, but never when. It earns you one more choice of height for the rest of the bout, up to all eight.
- **Wait.** You may wait only if you hold nothing.
- **Drop.** A club drops if it comes down in a full hand, or along with one that was thrown before it. It then lies below that hand. Three drops lose.
- **Kick up.** When your beat finds both your hands empty, even after its catches, you get back one club that you dropped, in the hand that dropped it. Of several, it's the first in the order orange, pink, blue, green, white, violet, whichever fell first.

That's enough to play. [The page in detail](#the-page-in-detail) has the rest.

## What is proved

These hold for every bout and every legal move, unless a count of beats or drops grows too large for an Int. They're about the game's answers, and not about how or when the page shows them.

**The clubs, up to the last drop** (bout, rack, promises, rulebook, game)

- **Every club is in exactly one hand, flight or place on the floor.** No hand holds two, and a club leaves a hand only by a throw.
- **A throw lands precisely its stated number of beats later,** in the hand that it was thrown to, or else in the last one that stole it.
- Moves are allowed, clubs drop and are kicked up, and heights change just as the rules above say. Two clubs that are due in one hand force a drop, unless one of them is stolen.
- Each fallen club counts once against the juggler who missed it, and a bout has a loser just when someone has three drops. Until then, there's always a legal move.
- On each beat, the commentary has as many dropped clubs to name as were counted.

**The computer and a duel's hint** (game, opponent, forecast, next_beat_win, app)

- **The computer never accepts a drop on its next beat when a legal move would avoid it.** It doesn't count on your stealing the club for it.
- A move's *forecast* is how many clubs its juggler stands to drop on their next beat. No reply can make them drop more, and only a steal can make them drop fewer.
- The computer's move and the hint are legal, have the lowest forecast, and take any win on the very next beat. Their search always ends.
- The computer has a move just when it's its beat in an unfinished bout. A person's move is refused then, and nothing on the page can choose for it.

**The board's warnings** (honesty, clubs)

- The line under the board tells of a win, a coming drop, a count or a double booking just when its rules say so, and the count is right. A winning move is never rated as risky.
- A cell is rated red just when its rule says so.
- The club that's named as next to be kicked up is the one that the rules would pick from the floor now, and no other comes back on the next beat.

**Take-backs, links and saves** (game, codes)

- A game's seed settles how it starts, and each beat follows from a recorded legal move. An illegal move changes nothing.
- A take-back undoes a person's last move and any reply by the computer, and nothing more.
- A game's code, which is what a link or a save holds, reads back as that very game. Reading a code never hangs, however damaged it is.

**The finish** (finish)

- **It leaves no club in the air,** and ends with its last landing, at most eight beats after the last drop. A bout that isn't over has none.
- Each club comes down just as the finish's rules say, and those at rest stay put. The drops, the heights, the winner and every earlier beat stay as they were.

**The review and its tries** (goal, rescue, certainty, review, contest)

- The review has just the entries and the goals that its rules give.
- **After a move that's said to save, its juggler can reach the goal whatever the rival does.** No later slip is overlooked, there's said to be no way out only if there was none, and the move that was made at a slip didn't save.
- **Following the hint from the start of a try always meets its goal.** On every beat, a try's hint is as its rules say.
- A slip can be tried just when it's a person's. The try starts from the bout's own moves up to the slip, and no move or take-back changes those, the rival or the finished bout. No move is made once the goal is met or missed.

Starting a bout, making a move and reading a code are proved not to panic. For the rest, the proofs cover any answer that's given. That the searches and the line try only legal moves is checked on every call.

## What is only tested

- **The game.** Tests check where the clubs start, which heights come first, each club's color, and that a rival who looks further ahead plays better. They also check that an old code still means the same bout, and that the searches, the review and the finish don't panic.
- **Taking turns.** Tests check that the page offers every legal move, picks a club for you, gives the computer its turn, shows the hint, and passes on each move and take-back, in a duel or a try.
- **The keys and the pointer.** Tests mix the two, hold keys down, and check what the line names and what's played. Clicks and taps are checked by the pixel, in four crowded bouts at five sizes.
- **The board and the words.** Tests check that the proved warnings and marks are in the right places, that each club has its own spot, the names of the lanes and columns, the commentary, the review's words and marks, and what a screen reader is told.
- **The ring and the replay.** Tests check that the animation has no jumps, that each club is whole and where the rules put it, and that a higher throw goes higher. They also check the pace and controls of the replay and the finish, and the pitches of some throws and a drop.
- **The save and the address.** Tests check that the save follows the last bout that you moved in, across links and tabs, and when a link leaves the address. They also check that a finish, a review or a try changes no link or save, and that a finish changes no review.
- **The layout.** Tests check at many sizes that the banner is whole and covers nothing, that the scores are clear of the clubs, and that a sideways bout fits with no text over other text. They also try reduced motion, and Chromium's imitation of a dark and a light contrast theme.

Nothing checks the jugglers' faces, the words in the ring's picture, or the review's speed. The page has only been tried in Chromium, and Stet's pages are experimental.

## The page in detail

### The line under the board

It names the move that you last aimed at, by the pointer or the keys, or else the hint. When the pointer leaves, it goes back to the keyboard's slot. While the keyboard is on a slot or the wait, Enter and Space play the move that the line names, but a click or a tap plays its own slot.

The line adds the first of these that applies.

1. If the move gives your rival their third drop on the very next beat, it says "That wins the bout!", and the slot is marked as an open one.
2. If a drop is forecast for your next beat, it warns of that.
3. If the club would land along with others in your rival's hand, it says how many that makes in all. In your own hand, it warns of a double booking.

### The board

Each lane is named for its hand, by just L or R on a board under 1,100 pixels wide, and each column for its distance from now. A cell is red when two or more clubs are due in it, or one is due on a full hand's very next beat.

Each juggler's next club to be kicked up lies under the name of the lane that it would fill, with an arrow. It's picked from the floor at the beat on show, whether or not a kick-up is due, so a later drop can take its place. It shows in a duel and a replay at every size, the key explains it, and a screen reader is told of it.

The clubs that you may pick are drawn in front of the others. A click or a tap on any part of one picks it, or the front one of two, and so does a near miss inside its *halo*, the dotted outline round it. A slot's number lies over all of that and always plays its slot, as does any part of the slot that's outside those clubs and halos.

### Take-backs, saves and links

One press of a key takes back once at most, however long it's held, and there's no Redo. The arrow keys repeat.

The last bout that you moved in is saved, and a finished one has a link to its replay. Only a move of your own replaces one saved bout with another, so a take-back or the computer's reply in some other bout doesn't. A link stays in the address until its bout is saved or left. Rematch and New bout leave the save alone, and a reload then shows the lobby.

### The finish

After the last drop, each club that's still in the air comes down on its own beat, at the hand that it's due in. Nobody throws, steals or kicks up. An empty hand collects the first club to reach it, or the first thrown of several that come together. Any other falls below that hand, but isn't counted, shouted or reviewed as a drop.

The board, its kick-up marks and what a screen reader is told of each club follow the ring. The scores, the commentary, the slider and the last "DROP!" stay as they were at the last drop, which is when the winner's banner and the buttons come. The banner has its own line below the ring's picture, so it hides nothing.

- The finish plays wherever a bout ends: in a duel, a replay, a try and the lobby's show. A finished link or save opens as a duel that has just ended.
- In a duel or a try it keeps the duel's pace, or goes faster if that would take over two seconds. A duel's replay starts after two and a half seconds of *applause*, or at once if you press Play.
- In a replay it goes at the chosen tempo, and Pause holds it. The lobby's show starts again a second after it.
- The slider ends at the last drop. Moving it there, or a Show me for that beat, pauses with the clubs still up, and Play then runs the finish. Once that's over, or if nothing was in the air, Play starts from beat 1.
- Take back, Try again, Back to the review, Rematch and New bout all cut it short.

### The review

Every finished bout has a review, old links and saves included. It has an entry for each beat on which either juggler dropped, in order. The replay doesn't wait for it to be worked out.

- An entry's *goal* is to get through that beat with fewer drops in all than the juggler then had, and fewer than three. Winning earlier, while still under that number, meets it too.
- A move *saves* if its juggler can then be sure of the goal, whatever legal moves the rival makes.
- The *slip* is the latest of that juggler's four beats before the drop on which a saving move existed. Without one, there was no sure way out in the eight beats before. Entries may share a slip.

**Show me** pauses the replay at the slip, or at the drop if there's none. While it's paused at a slip, the line names the move that was made and one that saves, and the board frames and labels both. That saving move is always the same one: a win on the next beat, or else one that the board warns of least. The slider has a mark for every drop and slip, and the key explains them.

### Trying again

A person's slip offers **Try again**, and the computer's doesn't. A *try* starts at the slip, with the same rival and its goal on show. It stops as soon as the goal is met or missed, and starts no replay. It has a finish only if its bout is over.

- On the trying juggler's beats, the hint is a saving move whenever there is one, and it still takes a win on the next beat. If nothing saves any more, it says so and gives a duel's hint.
- Take back works even once the try has stopped, but never goes before the slip.
- **Back to the review** returns to the finished bout, paused at the slip, with its review open.
- Nothing in a try changes the finished bout, the save or the address, so a reload ends it.
- Once it has stopped, **Play on** makes it an ordinary duel, unless the bout is over. Like a linked bout, that replaces the saved one at your next move.

### Small screens, contrast and motion

A *sideways* window is wider than it's tall, and at most 544 pixels high. There the scores and the ring go beside the board, so that a duel, a replay or a try needs no scrolling. The lobby still does, and the review may. The smallest windows have lower buttons, and at 344 pixels high or less, a replay leaves out its row of heights, and a try its key. In a narrow or squarish window, the scores go above the ring.

With forced colors, as a Windows contrast theme sets, a drop is a filled circle with a cross, and one that's still to come is an empty circle. The picked club's button, the mover's corner and the replay's current height get the theme's highlight. The ring, the board and the key's samples keep their own colors, and a slot that double books the rival has a double border.

With reduced motion, the lobby's show stands still.

### Limits

- A sideways window that's under 568 pixels wide or 304 high may scroll.
- A link's moves only have to be legal, so one that was written by hand can show the computer making moves that it wouldn't choose.
- U doesn't take back once a duel is over, though the Take back button does.
- Once the finish has begun, the slider has to leave its end and come back to show the last drop.
- A screen reader isn't told the line's warning as it moves between slots.

## The code

    stet prove
    stet test --scripts   # needs Chromium too

The program is in site/src, and a file's tests lie beside it.

| Part | Files |
|-|-|
| The rules | hands, rack, clubs, bout, game and finish |
| A duel or a try, and a game's code | contest and codes |
| The computer | outlook, opponent and lobby_show |
| The review | goal, rescue and review |
| The rules again, for proofs | rulebook and certainty |
| Proofs that span several calls | promises, forecast, next_beat_win and honesty |
| What the page is doing | session, phase, save and address |
| Time | clock, pace and sound |
| Input | aiming, commands, replaying and reviewing |
| Drawing | stage/ for the ring, board/ for the timeline, ink, colors and point |
| Words and markup | words, commentary, app and views/ |
| What tests share | sample_bouts, helpers, page_helpers and boxes |

The spec functions and the tests' slow model say the rules a second time on purpose. Never merge them with the code that they check, since one slip would then change both.

A view's styles lie beside it. site/style.css has the page's frame, the colors, the kinds of window and what several views share. The scripts in test/ drive the built page in Chromium, for what Stet's own tests can't see or hear.

The page uses Stet's look, icons, dialog, toasts and shortcuts. It leaves out extra/undo, since a game already keeps every beat, and tooltips, since one would cover the neighboring slots. The review is a list of at most five entries in sentences, so it needs no table.
