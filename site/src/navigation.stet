// Which screen is showing.
import ./hand

pub table Screen | label: Str {
  board          | "Board"
  cards          | "Day cards"
  team           | "Team"
  calls          | "Calls"
}

pub var screen = Screen.board

pub fn go_to(next: Screen) {
  hand.let_go()
  @screen = next
}
