test "a title that fits is kept as it is" {
  title = each<Text>("DB: a/b?", ".net down", "Why...", "a".repeat(215))
  expect stem_for(title) == title
}

test "a title with nothing to see but dots, as far as fits, gives way" {
  title =
    each<Text>("", " ", ". .", ".\u{200b}", ".".repeat(215) + "a", "a" + "\u{301}".repeat(108))
  expect stem_for(title) == "incident"
}

test "a long title is cut after the last whole character that fits" {
  character = each("a", "é", "e\u{301}", "障", "🔥", "🇯🇵", "👩\u{200d}💻")
  opening = "x".repeat(each(0..12))
  fitting = (215 - opening.size) / character.size
  expect stem_for(opening + character.repeat(300)) == opening + character.repeat(fitting)
}
