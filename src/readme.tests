import ./player { full_game }

const readme: [u8] = embed "../README.md"

// The indented lines under "An example", without their indent.
fn example() -> List<Text> {
  text = readme.utf8() else panic("README.md is text")
  section = text.split_text("\n## ").first_where(part => part.starts_with("An example"))
    else panic("README.md has an example")
  expect section.contains("`tmp/main --seed 4`")
  section.lines().filter_map(line => line.strip_prefix("    ").map(rest => "{rest}"))
}

// Whether these are the lines that were printed, where "..." stands for any number of them.
fn shows(shown: [Text], printed: [Text]) -> Bool {
  first = shown.first() else return printed.is_empty()
  if first != "..." {
    return printed.first() == first and shows(shown[1..], printed[1..])
  }

  shows(shown[1..], printed) or (not printed.is_empty() and shows(shown, printed[1..]))
}

test "the example in README.md runs as shown" {
  var session = full_game(4), printed = session.opening(), shown = List<Text>()
  for line in example() {
    if line.strip_prefix("> ") is some(typed) {
      expect shows(shown, printed)
      printed = session.answer(typed)
      shown.clear()
    } else {
      shown.push(line)
    }
  }

  expect shows(shown, printed) and session.season.outcomes.size == 1
}
