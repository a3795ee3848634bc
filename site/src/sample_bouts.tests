// The codes of the bouts that tests know by name. To see one, open it as `?bout=CODE`.
//
// Many tests write out a short one with the seed 7, such as "friend-7-19l". There, home's heights
// are 9 2 5 4 3 6 7 8, and away's are 5 8 7 6 9 4 3 2.
import ./game { Rival }

// The same seed and moves, with another rival.
pub fn against(rival: Rival, code: Str) -> Text { "{rival.name}-{code.cut('-').1 else ""}" }

// Gold holds violet, and may steal pink or blue, which are both due in Gold's left hand.
pub const two_in_a_cell = "friend-7-05l-25l-14l-37l"

// Pink, green, white and violet are all due in Teal's left hand on the next beat.
pub const four_in_a_cell = "friend-7-15l-25r-09r-38l-52r-16l-26r-44l-53l-w"

// This has five clubs in a cell, and the most buttons that there can be: six steals and a wait.
pub const crowded = "friend-282-19l-28l-07l-36l-55l-43r-w"

// Gold has dropped violet on the left, and then pink on the right.
pub const two_on_the_floor = "friend-7-02l-35r-14r-27r-05r-49r-36l"

// Gold has stolen five times, and so may throw any of the eight heights.
pub const every_height_open = "friend-755-15r-34r-5sr-45r-07l-23r-4sl-16l-54l-37r-5sr-09l-55l-18l-47r-w-5sl-w-56l-w-09r-42r-34l-43l-3sr-14l"

// Gold may wait, which wins, or steal orange, which would spare Teal.
pub const nothing_in_hand = "friend-63-05r-22r-18r-5sl"

// Teal is about to drop a third club, and Gold would drop on the beat after that.
pub const both_in_trouble = "friend-8-07l-27r-16r-34l-53l-43r"

// Teal has two drops and two clubs due in one hand, so Gold only has to wait.
pub const a_wait_from_winning = "friend-8-13r-22l-07r-24r-55r-37l-w-29l"

// You win by stealing blue with your right hand.
pub const a_steal_from_winning = "marlo-139-13r-33l-5sr-46r-59r-29l-07r-4sl-35r-47l-w-14l"

// The rest are finished. Here Teal drops on beats 4 and 10, and the slip of both is on beat 2.
pub const shared_slip = "{a_wait_from_winning}-w"
pub const won_against_pip = against(:pip, shared_slip)

// Its review has a drop of Marlo's with no slip, then a slip of yours, and then one of Marlo's.
pub const one_slip_each = "marlo-3308-03l-34l-14l-25r-1sr-43l-56l-4sr-17l-36r-25r-5sl-w-58l-w"

// You drop two clubs at once on beat 11, and the slip is eight beats before.
pub const double_drop = "marlo-1669-07l-39l-18l-27l-55r-48r-0sr-5sl-04l-53l-0sr-4sl"

// Its review has four entries, of which the second and the last have a slip.
pub const four_entries =
  "vesper-84-05l-36r-13r-27r-0sr-45r-06l-33r-59r-12l-22r-2sr-05r-29r-34r-18l-3sl-55r-36r-03r-2sl-w"

// Your slip on beat 7 is a steal, and the only move that saves is another.
pub const saved_by_a_steal = "marlo-55-03l-39r-16l-44l-57l-27r-1sr-45r-3sl-03r-19l-56r-28l-w-35l-5sl-5sl-3sr-56r-37l-24r-19r-5sl-5sl"

// At Marlo's slip on beat 12, the only move that saves is a wait.
pub const saved_by_a_wait =
  "marlo-635-13r-33l-5sr-26l-06l-47l-54r-18l-39r-25l-05l-4sr-57r-44l-23r-16r-4sr"

// These are named for how many clubs the last drop leaves in the air.
pub const none_in_the_air = "marlo-194-13r-36r-05r-29l-52l-43l-54l-38l-47l-5sl-2sr-04l-23l-3sr-w"
pub const one_in_the_air = "pip-21-15r-38r-09r-43r-57r-26l-42r-3sl-43l-37r-w"
pub const three_in_the_air = "vesper-62-13r-35l-06r-43l-59l-27l-37l-0sl-45l-09l-w-14r-28r"

// Its last move is a 9, so its finish is as long as one can be.
pub const longest_finish = "friend-88-06r-29r-12l-1sl-53l-32l-09l"

// In its finish, your hands are both empty while pink lies at your feet.
pub const empty_handed =
  "marlo-148-05l-36r-19r-29l-57r-44l-3sl-07r-33r-43r-w-15r-44l-36r-25l-4sl-02r-49r-06l"

// Vesper wins, and in the finish two clubs come down together in Vesper's left hand.
pub const two_land_together = "vesper-997-14l-37r-02l-48r-55l-23r-03l-w"

// Vesper, whose name is the longest, wins with three clubs in the air.
pub const won_by_vesper =
  "vesper-871303-19l-33l-05l-49l-54l-0sr-33r-06l-1sr-37l-56l-24r-17r-03l-45l-25r"

// Teal wins by a steal, with nothing in the air, and so is left in the lunge. Gold has four drops.
pub const won_in_a_lunge =
  "friend-7-19l-37r-04r-46r-55r-28l-02r-w-4sl-59l-33l-2sr-46r-22r-2sl-15r-24l-33r-02l-1sr"
