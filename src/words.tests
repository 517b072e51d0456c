test "filler, case, accents, punctuation and repeats are dropped" {
  expect stems("Don't ban the CAFÉ’s dogs, or any dog!") == ["ban", "cafe", "dog"]
  expect stems("cafe\u{301}s") == ["cafe"]
  expect stems("A 20mph limit on the M25") == ["20mph", "limit", "m25"]
  expect stems("Η Αθήνα") == ["η", "αθηνα"]
  expect stems("... ' to be or not to be").is_empty()
}

test "a word keeps the spelling that it first had" {
  expect of("'Fireworks' or a firework") == [Word { stem: "firework", written: "Fireworks" }]
}

test "quotation marks don't hide a possessive" {
  expect stems("s's'") == ["s"]
  expect of("‘children’s’") == [Word { stem: "child", written: "children’s" }]
}

test "the forms of a word have one stem" {
  forms = each(
    "ban bans banned banning",
    "close closes closed closing",
    "library libraries",
    "bus buses",
    "tax taxes taxed",
    "house houses housing",
    "speed speeds speeding",
    "supply supplies supplied",
    "fill filled filling",
    "staff staffing",
    "add added",
    "class classes",
    "child children children's",
    "reduce reduced reducing",
  )

  expect stems(forms).size == 1
}

test "different words keep different stems" {
  expect stems(each("car care", "plan plane", "new news", "far fare", "red ring", "US use")).size
    == 2
}

// A question quotes a word as it was written, and the answer names it the same way.
test "a word as it was written reads back as the same word" (text: Text) {
  for word in of(text) { expect stems(word.written) == [word.stem] }
}
