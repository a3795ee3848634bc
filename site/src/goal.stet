// What a juggler who dropped could have aimed for, and how a bout stands against that.
import ./bout { Bout, drops_to_lose }
import ./certainty
import ./hands { Side, side_on }

pub type AllowedDrops = Int where 0 <= it < drops_to_lose

// To get through `beat` with no more than so many drops in all, or to win before it.
pub data Goal { beat: Size, allowed_drops: AllowedDrops }

// Only the juggler whose beat it is can drop on it.
pub fn Goal.side(self) -> Side { side_on(@beat) }

pub type Standing = open | met | missed

pub fn Goal.standing(self, bout: Bout) -> Standing {
  spec side = certainty.whose_goal(self)
  spec is_within = bout.juggler(side).drops <= @allowed_drops
  spec has_won = bout.juggler(side.other()).drops >= 3
  claim (result == :missed) == not is_within
  claim (result == :met) == (is_within and (bout.beat >= @beat or has_won))

  if bout.juggler(@side()).drops > @allowed_drops { return :missed }
  if bout.beat >= @beat or bout.is_over() { :met } else { :open }
}
