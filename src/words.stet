// Reduces English text to the words that say what it's about.
import text_search
import unicode

// Only a long run of text with no spaces has more. It's compared by its start.
const max_stem_bytes = 4_000

// Words are compared by `stem`, and shown to people as they were `written`.
pub data Word { stem: Text, written: Text }

// Returns each meaningful word of `text` once, in the order of its first use.
pub fn of(text: Str) -> List<Word> {
  var found = List<Word>(), seen = Set<Text>()
  for written in split(text) {
    plain = plain_form(written)
    if plain.is_empty() or (filler.has(plain) and not is_name(plain, written)) { continue }
    stem = copy stem_of(plain).first_bytes(max_stem_bytes)
    if seen.add(stem) { found.push(Word { stem, written }) }
  }

  found
}

pub fn stems(text: Str) -> List<Text> {
  // The catalog's indexes are keyed by these, and the store refuses a key of over 8,192 bytes. The
  // rest of that is for the row's id.
  claim every stem in result { stem.size <= 8_000 }

  of(text).map(word => word.stem)
}

pub fn is_meaningful(text: Str) -> Bool { not of(text).is_empty() }

// Returns the words as they're written, without quotation marks. Single letters that are joined by
// "&" are one word.
fn split(text: Str) -> List<Str> {
  var all = List<Str>(), rest = text
  loop {
    (_, start) = unicode.split_prefix_where(rest, c => is_apostrophe(c) or not is_in_word(c))
    if start.is_empty() { return all }

    var last = start
    while next_joined_letter(last) is some(next) { last = next }
    rest = after_word(last)
    all.push(unicode.trim_where(start[..start.size - rest.size], is_apostrophe))
  }
}

// Returns what follows the word that `text` starts with. A number's unit is a word of its own.
fn after_word(text: Str) -> Str {
  var rest = unicode.split_prefix_where(text, is_in_word).1
  while is_thousands_comma(text[..text.size - rest.size], rest) {
    rest = unicode.split_prefix_where(rest[1..], is_in_word).1
  }

  word = text[..text.size - rest.size]
  (number, unit) = unicode.split_prefix_where(word, c => unicode.is_digit(c) or c == ',')
  has_unit = not number.is_empty() and units.has(plain_form(unit).trim_suffix("s"))
  if has_unit { text[number.size..] } else { rest }
}

// Any other letters stay with their digits, as in "5G".
const units: Set<Text> = set_of("hr kg km kph mph")

// Whether `rest` starts with a comma that's between a digit and exactly three more.
fn is_thousands_comma(before: Str, rest: Str) -> Bool {
  rest.strip_prefix(",") is some(after)
    and unicode.split_prefix_where(after, unicode.is_digit).0.char_count() == 3
    and not unicode.split_suffix_where(before, unicode.is_digit).1.is_empty()
}

// If `text` starts with two single letters that are joined by "&", returns it from the second. That
// one may have an ending, as in "A&Es" or "A&E's".
fn next_joined_letter(text: Str) -> Str? {
  (first, rest) = unicode.split_prefix_where(text, is_in_word)
  (_, sign) = unicode.split_prefix_where(rest, c => c.is_space())
  (gap, next) = unicode.split_prefix_where(try sign.strip_prefix("&"), c => c.is_space())
  (second, _) = unicode.split_prefix_where(next, is_in_word)
  (bare, _) = unicode.split_prefix_where(second, c => not is_apostrophe(c))
  if not gap.is_empty() and not_plural_letters.has(bare) { return none }

  is_single = text_search.fold(try after_letter(first)).is_empty()
  if is_single and plain_form(try after_letter(second)) is "" | "s" { next } else { none }
}

// Returns none unless `word` starts with a letter of an alphabet.
fn after_letter(word: Str) -> Str? {
  first = try word.chars.first()
  if unicode.is_upper(first) or unicode.is_lower(first) { word[first.utf8_size()..] } else { none }
}

// "Vitamin D & MS" isn't the plural of "D&M".
const not_plural_letters: Set<Text> = set_of("MS US us")

fn is_in_word(c: Char) -> Bool {
  unicode.is_letter(c) or unicode.is_digit(c) or is_apostrophe(c) or c is '\u{300}'..='\u{36f}'
}

fn is_apostrophe(c: Char) -> Bool { c is '\'' | '’' }

fn plain_form(written: Str) -> Text {
  without_apostrophes(text_search.fold(written).replace("’", "'").replace(",", ""))
}

// A possessive or a contraction goes with its apostrophe, or "I'd" would be "ID".
fn without_apostrophes(word: Str) -> Text {
  parts = word.split('\'').list()
  parts[0] + parts[1..].filter(part => not shortened.has(part)).join("")
}

const shortened: Set<Text> = set_of("d ll m re s ve")

// "Not" and its kin are here on purpose. Wording can't tell what side a petition is on, so
// opposites should match, and the citizen is asked.
const filler: Set<Text> = set_of("""
  a about after again against all also am an and any are as at be because been before being
  between both but by can cannot cant could did do does doesnt doing dont during each every for
  from had has have having he her here him his how i if in into is isnt it its just let make may me
  might more most much must my near need no nor not of on once only onto or other our over own
  petition please shall she should shouldnt so some such than that the their them then there these
  they this those through to too until upon very want was we were what when where which while who
  whom why will with within wont would you your
  """)

// No other filler counts in capitals, since people write "Do NOT". An ending, as in "WHO's", may be
// in either case.
fn is_name(plain: Str, written: Str) -> Bool {
  plain is "who" | "me" | "it" and written.char_list().first_items(plain.size).all(unicode.is_upper)
}

// The stems of words that the rules below would get wrong.
table irregular(word: Str) -> Str? {
  "children" or "childrens"                  => "child"
  "men" or "mens"                            => "man"
  "women" or "womens"                        => "woman"
  "news"                                     => "news"
  "us"                                       => "us"
  "sett" or "setts"                          => "sett"
  "goes"                                     => "go"
  "skied"                                    => "ski"
  "taxying"                                  => "taxi"
  "upped" or "upping"                        => "up"
  "djed" or "djing"                          => "dj"
  "ided" or "iding"                          => "id"
  "oked" or "oking"                          => "ok"
  "summonsed" or "summonses" or "summonsing" => "summon"
  else                                       => none
}

// These only look like plurals. Most others in -us and -is needn't be listed: see `root_of`.
const ends_in_own_s: Set<Text> = set_of("""
  alias atlas bias bus canvas christmas cosmos ethos fracas gas lens pancreas plus pus rhinoceros
  sms status thermos venus yes
  """)

// Their -ies and -ied don't stand for a "y", as those of "cities" and "tried" do.
const ends_in_own_i: Set<Text> = set_of("alibi alkali bikini chili chilli graffiti safari taxi")

// Any other word of one syllable keeps its -eed, as "feed" and "seed" do.
const past_in_eed: Set<Text> = set_of("freed kneed peed teed treed")

fn set_of(text: Str) -> Set<Text> { Set.of(text.words().map(word => copy word)) }

// Gives the forms of a word one spelling, as "close", "closes", "closed" and "closing" all have.
// It leaves endings such as -er and -ion alone, since they often change the meaning.
fn stem_of(word: Str) -> Text {
  if irregular(word) is some(stem) { return stem }
  if word.has('&') { return joined_letters(word) }
  single = singular(word)
  if single.bytes.all(byte => byte.is_letter()) { root_of(without_tense(single)) } else { single }
}

// Drops the spaces and a plural's "s", but not the "S" of "M&S".
fn joined_letters(word: Str) -> Text {
  word.split('&').map(part => unicode.first_graphemes(unicode.trim(part), 1)).join("&")
}

// Leaves the "e" of -es and the "ie" of -ies, as if they were the word's own.
fn singular(word: Str) -> Text {
  if word == "s" or word.ends_with("ss") or ends_in_own_s.has(word) { return word }
  word.trim_suffix("s")
}

fn without_tense(form: Str) -> Text {
  var word = form
  while seeming_tense_in(word) is some(shorter) { word = shorter }

  if word.strip_suffix("eed") is some(start) {
    return if start.bytes.any(is_vowel) or past_in_eed.has(word) { "{start}ee" } else { word }
  }

  rest = word.strip_suffix("ing") else word.strip_suffix("ed") else return word
  if rest.size < 2 or not rest.bytes.any(is_vowel) { return word }

  if rest.size == 2 and word.ends_with("ing") {
    if rest != "ey" and rest.strip_suffix("y") is some(start) { return "{start}ie" }  // "dying"
    if rest.ends_with("e") or rest.ends_with("o") { return rest }                     // "going"
  }

  if rest.size == 2 or word.ends_with("ied") or is_short_syllable(rest) { "{rest}e" } else { rest }
}

// "Exceed", "hamstring" and "embed" seem to have a tense, so their forms have to lose as much. This
// returns such a word from its form.
fn seeming_tense_in(word: Str) -> Str? {
  // "Infringed" could be from "infring", so "infringe" is read that way too.
  if word.ends_with("inge") { return word.trim_suffix("e") }
  rest = word.strip_suffix("ing") else try word.strip_suffix("ed")
  if word.ends_with("eed") { return none }
  if rest.ends_with("edd") { return rest.trim_suffix("d") }
  if ["eed", "ing", "inge"].any(ending => rest.ends_with(ending)) { rest } else { none }
}

// Drops the last letters that a word's forms don't agree on. It does so in the word itself too,
// since "boycotted" and "plotted", or "viruses" and "abuses", don't show how their words end.
fn root_of(word: Str) -> Text {
  if word.size > 3 and word.strip_suffix("ie") is some(start) {
    return if ends_in_own_i.has("{start}i") { "{start}i" } else { "{start}y" }
  }

  root = undoubled(without_silent_e(word))
  if root.bytes.count(is_vowel) < 2 or ends_in_own_s.has(root) { return root }

  // "Trafficked" gains a "k", and `singular` takes the "s" from "virus" and "iris".
  if root.ends_with("ck") { return root.trim_suffix("k") }
  if root.ends_with("us") or root.ends_with("is") { root.trim_suffix("s") } else { root }
}

// The "e" stays where it makes another word, as in "use" and "care".
fn without_silent_e(word: Str) -> Str {
  rest = word.strip_suffix("e") else return word
  if ends_in_own_s.has(rest) or rest.ends_with("x") { return rest }
  if rest.size < 3 or is_short_syllable(rest) { word } else { rest }
}

// Three letters stay, since "add" isn't "ad".
fn undoubled(word: Str) -> Text {
  if word.size <= 3 { return word }
  last = word[word.size - 1]
  if last == word[word.size - 2] and not is_vowel(last) {
    word.first_bytes(word.size - 1)
  } else {
    word
  }
}

// After such a syllable an "e" makes another word, as with "car" and "care".
fn is_short_syllable(word: Str) -> Bool {
  word.size >= 3
    and word.bytes.count(is_vowel) == 1
    and is_vowel(word[word.size - 2])
    and not "wx".has(word[word.size - 1])
}

fn is_vowel(letter: u8) -> Bool { "aeiouy".has(letter) }
