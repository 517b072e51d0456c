// Reduces English text to the words that say what it's about.
import text_search
import unicode

// Words are compared by `stem`, and shown to people as they were `written`.
pub data Word { stem: Text, written: Text }

// Returns each meaningful word of `text` once, in the order of its first use.
pub fn of(text: Str) -> List<Word> {
  var found = List<Word>(), seen = Set<Text>()
  for quoted in unicode.split_where(text, c => not is_in_word(c)) {
    written = unicode.trim_where(quoted, c => c is '\'' | '’')
    plain = text_search.fold(written).replace("’", "'").trim_suffix("'s").replace("'", "")
    if plain.is_empty() or filler.has(plain) { continue }
    stem = stem_of(plain)
    if seen.add(stem) { found.push(Word { stem, written }) }
  }

  found
}

pub fn stems(text: Str) -> List<Text> { of(text).map(word => word.stem) }

pub fn is_meaningful(text: Str) -> Bool { not of(text).is_empty() }

fn is_in_word(c: Char) -> Bool {
  unicode.is_letter(c) or unicode.is_digit(c) or c is '\'' | '’' | '\u{300}'..='\u{36f}'
}

// "Not" and its kin are here on purpose. Wording can't tell what side a petition is on, so
// opposites should match, and the citizen is asked.
const filler: Set<Text> = Set.of(
  """
    a about after again against all also am an and any are as at be because been before being
    between both but by can cannot cant could did do does doesnt doing dont during each every for
    from had has have having he her here him his how i if in into is isnt it its just let make may me
    might more most much must my near need no nor not of on once only onto or other our over own
    petition please shall she should shouldnt so some such than that the their them then there these
    they this those through to too until upon very want was we were what when where which while who
    whom why will with within wont would you your
    """.words()
    .map(word => copy word)
)

table irregular(word: Str) -> Str? {
  "buses"    => "bus"
  "children" => "child"
  "gases"    => "gas"
  "men"      => "man"
  "news"     => "news"
  "women"    => "woman"
  else       => none
}

// Gives the forms of a word one spelling, as "close", "closes", "closed" and "closing" all have.
// It leaves endings such as -er and -ion alone, since they often change the meaning.
fn stem_of(word: Str) -> Text {
  if irregular(word) is some(stem) { return stem }
  if word.size <= 3 or not word.bytes.all(byte => byte.is_letter()) { return word }

  stem = without_tense(singular(word))
  if stem.strip_suffix("e") is some(rest) and rest.size >= 3 and not is_short_syllable(rest) {
    return rest
  }

  stem
}

fn singular(word: Str) -> Text {
  if word.size > 4 and word.strip_suffix("ies") is some(rest) { return "{rest}y" }
  if ["ss", "us", "is"].any(ending => word.ends_with(ending)) { return word }
  word.trim_suffix("s")
}

fn without_tense(word: Str) -> Text {
  if word.size > 4 and word.strip_suffix("ied") is some(rest) { return "{rest}y" }
  if word.ends_with("eed") { return word }
  rest = word.strip_suffix("ing") else word.strip_suffix("ed") else return word
  if rest.size < 3 or not rest.bytes.any(is_vowel) { return word }

  last = rest[rest.size - 1]
  is_doubled = rest.size > 3 and last == rest[rest.size - 2] and not "aeiouflsz".has(last)
  if is_doubled {
    rest[..rest.size - 1]
  } else if is_short_syllable(rest) {
    "{rest}e"
  } else {
    rest
  }
}

// After such a syllable an "e" makes another word, as with "car" and "care".
fn is_short_syllable(word: Str) -> Bool {
  word.size >= 3
    and word.bytes.count(is_vowel) == 1
    and is_vowel(word[word.size - 2])
    and not "wx".has(word[word.size - 1])
}

fn is_vowel(letter: u8) -> Bool { "aeiouy".has(letter) }
