// A trial has a number and a color, which its row and its curve share.

// At most seven trials are shown at once, and their numbers are consecutive.
const colors: [Literal; 7] = [
  "#5cc8ff", "#ffa94d", "#b5e853", "#ff8ad8", "#f4f6fb", "#a98bff", "#ff6b6b",
]

pub fn color_of(number: Int) -> Literal { colors[(number - 1) % colors.size] }

pub view Badge(number: Int) {
  <b class="trial-badge" style.background-color={color_of(number)}>"{number}"</b>
}
