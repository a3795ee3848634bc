// The running account of a game, and its board in words.
import ./bout { Bout }
import ./clubs { Club }
import ./game { Game, Rival }
import ./hands { side_on }
import ./words { color, hand_name, name }

// What led up to this beat: the move before it, and then any drop or kick-up.
pub fn report(game: Game, beat: Int) -> Text {
  if beat == 1 { return "Six clubs, four hands. Three drops lose." }

  (before, after) = (game.bouts[beat - 2], game.bouts[beat - 1])
  catcher = name(game.rival, side_on(beat))
  var text = move_report(game, beat - 1)
  fallen = game.fallen_on(beat).map(color).join(" and ")
  if not fallen.is_empty() { text.add(" {catcher} dropped {fallen}!") }
  for club in clubs.all {
    if before.places[club] is :floor(_) and after.places[club] is :held(_) {
      text.add(" {catcher} kicked up {color(club)}.")
    }
  }

  text
}

fn move_report(game: Game, beat: Int) -> Text {
  mover = name(game.rival, side_on(beat))
  match game.moves[beat - 1] {
    :throw(club, height, _) if height % 2 == 1 => "{mover} passed {color(club)} at height {height}."
    :throw(club, height, _) => "{mover} threw {color(club)} as a self at height {height}."
    :steal(club, _) => "{mover} stole {color(club)}{reward(game.bouts[beat - 1])}."
    :wait => "{mover} waited."
  }
}

fn reward(bout: Bout) -> Text {
  rack = bout.juggler(bout.mover()).rack
  height = rack.queue.get(rack.choice_count) else return ""
  ", and earned the {height}"
}

pub fn whereabouts(rival: Rival, bout: Bout, club: Club) -> Text {
  place = match bout.places[club] {
    :held(hand) => "is in {hand_name(rival, hand)}"
    :floor(hand) if clubs.next_kick_up(bout.places, hand.side) == (club, hand) =>
      "is on the floor below {hand_name(rival, hand)}, and is next to be kicked up"
    :floor(hand) => "is on the floor below {hand_name(rival, hand)}"
    :flying(flight) => {
      beats = (flight.lands_on() - bout.beat).with_noun("beat", "beats")
      "is due in {hand_name(rival, flight.to)} in {beats}"
    }
  }

  "The {color(club)} club {place}."
}
