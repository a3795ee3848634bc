// What a juggler who dropped could have aimed for, and how a bout stands against that.
import ./bout { Bout, drops_to_lose }
import ./hands { Side, side_on }

pub type AllowedDrops = Int where 0 <= it < drops_to_lose

// To get through `beat` with no more than so many drops in all, or to win before it.
pub data Goal { beat: Size, allowed_drops: AllowedDrops }

// Only the juggler whose beat it is can drop on it.
pub fn Goal.side(self) -> Side { side_on(@beat) }

pub type Standing = open | met | missed

pub fn Goal.standing(self, bout: Bout) -> Standing {
  if bout.juggler(@side()).drops > @allowed_drops { return :missed }
  if bout.beat >= @beat or bout.is_over() { :met } else { :open }
}
