// What the page says about a game.
import ./bout { Bout, Move }
import ./clubs { Club }
import ./game { Game, Rival }
import ./goal { Goal }
import ./hands { Hand, Side }
import ./outlook
import ./review { Entry }

pub table color(club: Club) -> Str {
  0    => "orange"
  1    => "pink"
  2    => "blue"
  3    => "green"
  4    => "white"
  else => "violet"
}

pub table title(rival: Rival) -> Str {
  :pip    => "Pip"
  :marlo  => "Marlo"
  :vesper => "Vesper"
  :friend => "a friend"
}

pub fn name(rival: Rival, side: Side) -> Text {
  if rival == :friend {
    return if side == :home { "Gold" } else { "Teal" }
  }

  if side == :home { "You" } else { title(rival) }
}

pub fn whose(rival: Rival, side: Side) -> Text {
  if rival != :friend and side == :home { "your" } else { "{name(rival, side)}’s" }
}

pub fn hand_name(rival: Rival, hand: Hand) -> Text {
  "{whose(rival, hand.side)} {hand.arm.name} hand"
}

// A move as an order, such as "Throw a 5 to Pip’s left hand".
pub fn order(rival: Rival, bout: Bout, move: Move) -> Text {
  (club, flight) = bout.flight_of(move) else return "Wait a beat"
  if move is :steal(_, _) {
    return "Steal {color(club)} with {hand_name(rival, flight.to)}"
  }

  "Throw {with_article(flight.height)} to {hand_name(rival, flight.to)}"
}

fn with_article(height: Int) -> Text {
  if height == 8 { "an 8" } else { "a {height}" }
}

const numbers = ["none", "one", "two", "three", "four", "five", "six"]

// What follows a move's name, in the line under the board.
pub fn remark(bout: Bout, move: Move) -> Text {
  require bout.allows(move)

  match outlook.verdict(bout, move) {
    :quiet => ""
    :wins => "That wins the bout!"
    :attack => "That makes {numbers[outlook.landing_count(bout, move)]} due in one hand!"
    :crowds_self => "Careful: that double books your own hand."
    :drops_self => "Careful: you’d drop on your next beat."
  }
}

pub fn winner_line(rival: Rival, winner: Side) -> Text {
  if rival != :friend and winner == :home { "You win!" } else { "{name(rival, winner)} wins!" }
}

// A move as a thing that's done, such as "pink as a 4 to your left hand".
pub fn deed(rival: Rival, bout: Bout, move: Move) -> Text {
  (club, flight) = bout.flight_of(move) else return "waiting"
  if move is :steal(_, _) {
    return "stealing {color(club)} with {hand_name(rival, flight.to)}"
  }

  "{color(club)} as {with_article(flight.height)} to {hand_name(rival, flight.to)}"
}

pub fn drop_line(rival: Rival, entry: Entry) -> Text {
  fallen = entry.fallen.map(color).join(" and ")
  "Beat {entry.goal.beat}: {name(rival, entry.goal.side())} dropped {fallen}."
}

pub fn slip_line(game: Game, entry: Entry) -> Text {
  slip = entry.slip else return "There was no sure way out in the eight beats before."
  made = deed(game.rival, game.bouts[slip.beat - 1], game.moves[slip.beat - 1])
  "The slip was {made}, on beat {slip.beat}."
}

pub fn goal_line(rival: Rival, goal: Goal) -> Text {
  owner = if name(rival, goal.side()) == "You" { "Your" } else { whose(rival, goal.side()) }
  limit = match goal.allowed_drops {
    0 => "without a drop"
    1 => "with at most one drop in all"
    else => "with at most two drops in all"
  }

  "{owner} goal: get through beat {goal.beat} {limit}."
}
