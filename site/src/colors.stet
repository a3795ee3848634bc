// The colors that the canvases share. style.css repeats those that colors.tests lists.
import ./clubs { Club }
import ./hands { Side }

pub const night = "#170d24"
pub const cream = "#fdf3df"
pub const danger = "#ff5d5d"
pub const trouble = "#a3203a"
pub const margin = "#2c1b40"

pub table of_cell(side: Side) -> Str {
  :home => "#42302f"
  :away => "#233848"
}

pub table of_side(side: Side) -> Literal {
  :home => "#ffc247"
  :away => "#45dcc8"
}

pub table of_club(club: Club) -> Literal {
  0    => "#ff8f3f"
  1    => "#ff7ac3"
  2    => "#5ab4ff"
  3    => "#a4e84f"
  4    => "#f5f0ff"
  else => "#b38bff"
}
