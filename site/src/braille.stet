// Uncontracted braille, for the wordmark and the books' covers. It only decorates words that are
// also in print, so screen readers skip it.

// The raised dots of the letters from a to z. Dots 1 to 3 run down the left, and 4 to 6 the right.
const letters: List<Text> = [
  "1", "12", "14", "145", "15", "124", "1245", "125", "24", "245", "13", "123", "134", "1345",
  "135", "1234", "12345", "1235", "234", "2345", "136", "1236", "2456", "1346", "13456", "1356",
]

// Anything but a letter is left as a blank cell.
fn raised_dots(character: Char) -> Text { letters.get(Int(character) - Int('a')) else "" }

expect "braz y".chars.map(raised_dots) == ["12", "1235", "1", "1356", "", "13456"]

pub view Braille(text: Str) {
  live cells = text.lower_ascii().chars.map(raised_dots)

  <svg class="braille" viewBox="0 0 {@cells.size * 26 - 6} 30" aria-hidden="true">
    for i, dots in @cells key i {
      for dot in 0..6 {
        is_raised = dots.contains("{dot + 1}")
        <circle
          cx={i * 26 + dot / 3 * 10 + 5}
          cy={dot % 3 * 10 + 5}
          r={if is_raised { 3.8 } else { 1.2 }}
          class.flat={not is_raised}
        />
      }
    }
  </svg>
}
