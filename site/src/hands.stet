// The two jugglers, their four hands, and whose beat is whose.

pub type Side = home | away

pub table Arm | initial: Str {
  left        | "L"
  right       | "R"
}

pub data Hand { side: Side, arm: Arm }

pub fn Side.other(self) -> Side {
  if self == :home { :away } else { :home }
}

// The jugglers take the beats in turn, as in four-handed siteswap. So a throw of even height comes
// back on the thrower's own beat, and one of odd height comes down on the rival's.
pub fn side_on(beat: Int) -> Side {
  if beat % 2 == 0 { :away } else { :home }
}

expect [-1, 0, 1, 2].map(side_on) == [:home, :away, :home, :away]
