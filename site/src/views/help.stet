// The rules, as a player reads them.
import widgets/dialog
import widgets/shortcuts
import ../commands

pub view Help(on.close) {
  <dialog.Dialog class="help" aria-label="How to play" on.close={on.close()}>
    <div class="top">
      <h2>"How to play"</h2>
      <button class="primary" on.click={on.close()}>"Got it"</button>
    </div>
    <p>
      "You and your rival take the beats in turn. On yours, throw a club or steal one. With nothing in hand, you may wait."
    </p>
    <div class="rules">
      <Rule title="Throw">
        "A throw’s height is the number of beats until it lands. Odd heights are passes to your rival, "
        "and even ones are selfs, which come back to you. You start with a choice of three heights, "
        "and the one that you use goes to the back of your queue."
      </Rule>
      <Rule title="Steal">
        "A hand is free if it’s empty and has nothing due on your next beat. It may take any descending "
        "club that’s due within two beats, from your rival or from your other hand. The club still lands "
        "on time, and you get one more height to choose from for the rest of the bout, up to all eight."
      </Rule>
      <Rule title="Drop">
        "A hand has room for one club. If two come down in it, or one comes while it’s full, that’s a drop, "
        "and three drops lose. An empty hand catches the one that was thrown first."
      </Rule>
      <Rule title="Kick up">
        "When your beat finds both your hands empty, you get back a club that you dropped, in the hand "
        "that dropped it. Of several, it’s the first in the order orange, pink, blue, green, white, violet. "
        "The board shows that one with an arrow, under the name of the hand that it would fill."
      </Rule>
      <Rule title="The finish">
        "After the last drop, the jugglers collect the clubs that are still in the air. One that comes down "
        "in a full hand falls to the floor, but doesn’t count as a drop."
      </Rule>
      <Rule title="Review">
        "A finished bout’s review lists each drop. Its goal is to get through that beat with fewer drops in all "
        "than the juggler then had, and fewer than three, or to win earlier while still under that number. "
        "A move saves if it makes the goal sure, whatever the rival does. The slip is the latest of the "
        "juggler’s four beats before the drop that had a saving move. Show me pauses the replay there, with "
        "the move that was made dashed and marked ◆, and one that saves solid and marked ✓. "
        "Along the replay’s slider, ✕ is a drop and ◆ a slip."
      </Rule>
      <Rule title="Try again">
        "You can play a slip of your own again, until its goal is met or missed. The hint is then a saving "
        "move if there is one, and Take back goes no further than the slip. A try is only practice, and "
        "isn’t saved. Back to the review leaves it. Once it has stopped, Play on makes it an ordinary duel, "
        "which replaces your saved bout at your next move."
      </Rule>
      <Rule title="A tip">
        "Stack up landings for your rival with high passes, and then finish with a 3. "
        "It’s still rising on their beat, so they can’t steal it."
      </Rule>
    </div>
    <details>
      <summary>"Keyboard"</summary>
      <p>
        "On a slot or the wait, Enter and Space play the move that the line under the board names."
      </p>
      <shortcuts.Sheet commands={commands.all}/>
    </details>
  </dialog.Dialog>
}

view Rule(title: Str, children: view()) {
  <div><h3>{title}</h3><p>children()</p></div>
}
