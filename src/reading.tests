// Reads words and figures from the text of a screen, for the tests of several modules.

// Returns a screen's words as one line, however they're spaced or wrapped.
pub fn words(screen: Str) -> Text { screen.replace("\n", " ").words().list().join(" ") }

// Returns just the words to the right of the picture.
pub fn beside_picture(screen: Str) -> Text {
  var right_side = ""
  for line in screen.lines() {
    for column, char in line.char_list() {
      if column > 40 { right_side.push_char(char) }
    }

    right_side.push(' ')
  }

  words(right_side)
}

// Returns the numbers in the settlement's list that ends with these words.
pub fn listed(screen: Str, ending: Str) -> List<Int> {
  (before, some(_)) = beside_picture(screen).cut_text(ending) else return []
  (_, some(list)) = before.cut_last('.') else panic("a list follows a sentence")
  list.replace(",", "").words().filter_map(word => word.to_int())
}

// Returns what a line has between two columns, without its spaces.
pub fn between(line: Str, from: Size, to: Size) -> Text {
  line.char_list()[from..to].map(char => "{char}").join("").replace(" ", "")
}
