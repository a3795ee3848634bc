import ./clubs { Flight, Place }
import ./hands { Hand }
import ./rack { Height }

pub const home_left = Hand { side: :home, arm: :left }
pub const home_right = Hand { side: :home, arm: :right }
pub const away_left = Hand { side: :away, arm: :left }
pub const away_right = Hand { side: :away, arm: :right }

pub fn due(hand: Hand, beat: Int, height: Height) -> Place {
  :flying(Flight { from: home_left, to: hand, thrown_on: beat - height, height })
}
