import ../helpers { played }

fn is_in_cell(spot: Point?, center: Point) -> Bool {
  spot is some(middle) and middle.y == center.y and (middle.x - center.x).abs() < column_width / 2.0
}

test "each club that's in play has a spot of its own, in its cell" (seed: u32, picks: [u8; 30]) {
  for bout in played(:friend, seed, picks).bouts {
    for club in clubs.all {
      spot = token(bout.places, club, bout.beat)
      expect match bout.places[club] {
        :held(hand) => spot == cell(hand, 0.0)
        :floor(_) => spot is none
        :flying(flight) => is_in_cell(spot, cell(flight.to, F64(flight.lands_on() - bout.beat)))
      }

      sharing = clubs.all.filter(other => token(bout.places, other, bout.beat) == spot)
      expect spot is none or sharing == [club]
    }
  }
}
