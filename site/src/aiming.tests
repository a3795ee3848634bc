import test_tabs { css }
import ./game { Game }
import ./page_helpers { open_bout }

with test_tabs

test "the page offers every legal move, and no other" {
  // The opening, a throw or a steal, a wait or a steal by either hand, and all eight heights.
  code = each(
    "friend-7",
    "friend-7-19l-28l",
    "friend-63-05r-22r-18r-5sl",
    "friend-755-15r-34r-5sr-45r-07l-23r-4sl-16l-54l-37r-5sr-09l-55l-18l-47r-w-5sl-w-56l-w-09r-42r"
      + "-34l-43l-3sr-14l",
  )
  linked = Game.from_code(code) else panic("its moves should be legal")
  legal = outlook.legal_moves(linked.latest())
  tab = open_bout(code)
  expect tab.is_visible("Wait a beat") == legal.has(:wait)

  var slot_count = 0, offered = List<Move>()
  for choice in tab.texts(css(".choices [aria-pressed]")) {
    tab.click(choice)
    slot_count += tab.count(css(".target"))
    offered += legal.filter(move => tab.count(css(".target#slot-{move_code(move)}")) == 1)
  }

  expect offered.sorted_by(move_code) == legal.filter(move => move != :wait).sorted_by(move_code)
  expect slot_count == offered.size
}
