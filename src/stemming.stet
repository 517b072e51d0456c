// Gives the forms of a word one spelling, as "close", "closes", "closed" and "closing" all have.
// The rules come first, and every word that's an exception to them is listed at the end.
part of words

// `word` is in its plain form. Endings such as -er and -ion are left alone, since they often change
// the meaning.
fn stem_of(word: Str) -> Text {
  if irregular(word) is some(stem) { return stem }
  if word.has('&') { return joined_letters(word) }
  single = singular(word)
  if single.bytes.all(byte => byte.is_letter()) { root_of(without_tense(single)) } else { single }
}

// Drops the spaces and a plural's "s", but not the "S" of "M&S".
fn joined_letters(word: Str) -> Text {
  word.split('&').map(part => unicode.first_graphemes(unicode.trim(part), 1)).join("&")
}

// Leaves the "e" of -es and the "ie" of -ies, as if they were the word's own.
fn singular(word: Str) -> Text {
  if word == "s" or word.ends_with("ss") or ends_in_own_s.has(word) { return word }
  word.trim_suffix("s")
}

fn without_tense(form: Str) -> Text {
  var word = form
  while seeming_tense_in(word) is some(shorter) { word = shorter }

  if word.strip_suffix("eed") is some(start) {
    return if start.bytes.any(is_vowel) or past_in_eed.has(word) { "{start}ee" } else { word }
  }

  rest = word.strip_suffix("ing") else word.strip_suffix("ed") else return word
  if rest.size < 2 or not rest.bytes.any(is_vowel) { return word }

  if rest.size == 2 and word.ends_with("ing") {
    if rest != "ey" and rest.strip_suffix("y") is some(start) { return "{start}ie" }  // "dying"
    if rest.ends_with("e") or rest.ends_with("o") { return rest }                     // "going"
  }

  if rest.size == 2 or word.ends_with("ied") or is_short_syllable(rest) { "{rest}e" } else { rest }
}

// "Exceed", "hamstring" and "embed" seem to have a tense, so their forms have to lose as much. This
// returns such a word from its form.
fn seeming_tense_in(word: Str) -> Str? {
  // "Infringed" could be from "infring", so "infringe" is read that way too.
  if word.ends_with("inge") { return word.trim_suffix("e") }
  rest = word.strip_suffix("ing") else try word.strip_suffix("ed")
  if word.ends_with("eed") { return none }
  if rest.ends_with("edd") { return rest.trim_suffix("d") }
  if ["eed", "ing", "inge"].any(ending => rest.ends_with(ending)) { rest } else { none }
}

// Drops the last letters that a word's forms don't agree on. It does so in the word itself too,
// since "boycotted" and "plotted", or "viruses" and "abuses", don't show how their words end.
fn root_of(word: Str) -> Text {
  if word.size > 3 and word.strip_suffix("ie") is some(start) {
    return if ends_in_own_i.has("{start}i") { "{start}i" } else { "{start}y" }
  }

  root = undoubled(without_silent_e(word))
  if root.bytes.count(is_vowel) < 2 or ends_in_own_s.has(root) { return root }

  // "Trafficked" gains a "k", and `singular` takes the "s" from "virus" and "iris".
  if root.ends_with("ck") { return root.trim_suffix("k") }
  if root.ends_with("us") or root.ends_with("is") { root.trim_suffix("s") } else { root }
}

// The "e" stays where it makes another word, as in "use" and "care".
fn without_silent_e(word: Str) -> Str {
  rest = word.strip_suffix("e") else return word
  if ends_in_own_s.has(rest) or rest.ends_with("x") { return rest }
  if rest.size < 3 or is_short_syllable(rest) { word } else { rest }
}

// Three letters stay, since "add" isn't "ad".
fn undoubled(word: Str) -> Text {
  if word.size <= 3 { return word }
  last = word[word.size - 1]
  if last == word[word.size - 2] and not is_vowel(last) {
    word.first_bytes(word.size - 1)
  } else {
    word
  }
}

// After such a syllable an "e" makes another word, as with "car" and "care".
fn is_short_syllable(word: Str) -> Bool {
  word.size >= 3
    and word.bytes.count(is_vowel) == 1
    and is_vowel(word[word.size - 2])
    and not "wx".has(word[word.size - 1])
}

fn is_vowel(letter: u8) -> Bool { "aeiouy".has(letter) }

// The exceptions.

// The stems of words that the rules above would get wrong.
table irregular(word: Str) -> Str? {
  "children" or "childrens"                  => "child"
  "men" or "mens"                            => "man"
  "women" or "womens"                        => "woman"
  "news"                                     => "news"
  "us"                                       => "us"
  "sett" or "setts"                          => "sett"
  "goes"                                     => "go"
  "skied"                                    => "ski"
  "taxying"                                  => "taxi"
  "upped" or "upping"                        => "up"
  "djed" or "djing"                          => "dj"
  "ided" or "iding"                          => "id"
  "oked" or "oking"                          => "ok"
  "summonsed" or "summonses" or "summonsing" => "summon"
  else                                       => none
}

// These only look like plurals. Most others in -us and -is needn't be listed: see `root_of`.
const ends_in_own_s: Set<Text> = set_of("""
  alias atlas bias bus canvas christmas cosmos ethos fracas gas lens pancreas plus pus rhinoceros
  sms status thermos venus yes
  """)

// Their -ies and -ied don't stand for a "y", as those of "cities" and "tried" do.
const ends_in_own_i: Set<Text> = set_of("alibi alkali bikini chili chilli graffiti safari taxi")

// Any other word of one syllable keeps its -eed, as "feed" and "seed" do.
const past_in_eed: Set<Text> = set_of("freed kneed peed teed treed")
