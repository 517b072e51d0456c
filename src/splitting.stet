// Finds where each word of a text starts and ends. A word is a run of letters and digits, with the
// two exceptions at the end of this file: numbers, and letters that are joined by "&".
part of words

// Returns the words as they're written, without quotation marks.
fn split(text: Str) -> List<Str> {
  var all = List<Str>(), rest = text
  loop {
    (_, start) = unicode.split_prefix_where(rest, c => is_apostrophe(c) or not is_in_word(c))
    if start.is_empty() { return all }

    var last = start
    while next_joined_letter(last) is some(next) { last = next }
    rest = after_word(last)
    all.push(unicode.trim_where(start[..start.size - rest.size], is_apostrophe))
  }
}

fn is_in_word(c: Char) -> Bool {
  unicode.is_letter(c) or unicode.is_digit(c) or is_apostrophe(c) or c is '\u{300}'..='\u{36f}'
}

// Numbers: "20,000" is one word, and "20mph" is two.

// Returns what follows the word that `text` starts with. A number's unit is a word of its own.
fn after_word(text: Str) -> Str {
  var rest = unicode.split_prefix_where(text, is_in_word).1
  while is_thousands_comma(text[..text.size - rest.size], rest) {
    rest = unicode.split_prefix_where(rest[1..], is_in_word).1
  }

  word = text[..text.size - rest.size]
  (number, unit) = unicode.split_prefix_where(word, c => unicode.is_digit(c) or c == ',')
  has_unit = not number.is_empty() and units.has(plain_form(unit).trim_suffix("s"))
  if has_unit { text[number.size..] } else { rest }
}

// Whether `rest` starts with a comma that's between a digit and exactly three more.
fn is_thousands_comma(before: Str, rest: Str) -> Bool {
  rest.strip_prefix(",") is some(after)
    and unicode.split_prefix_where(after, unicode.is_digit).0.char_count() == 3
    and not unicode.split_suffix_where(before, unicode.is_digit).1.is_empty()
}

// Any other letters stay with their digits, as in "5G".
const units: Set<Text> = set_of("hr kg km kph mph")

// Joined letters: "A&E" and "a & e" are each one word.

// If `text` starts with two single letters that are joined by "&", returns it from the second. That
// one may have an ending, as in "A&Es" or "A&E's".
fn next_joined_letter(text: Str) -> Str? {
  (first, rest) = unicode.split_prefix_where(text, is_in_word)
  (_, sign) = unicode.split_prefix_where(rest, c => c.is_space())
  (gap, next) = unicode.split_prefix_where(try sign.strip_prefix("&"), c => c.is_space())
  (second, _) = unicode.split_prefix_where(next, is_in_word)
  (bare, _) = unicode.split_prefix_where(second, c => not is_apostrophe(c))
  if not gap.is_empty() and not_plural_letters.has(bare) { return none }

  is_single = text_search.fold(try after_letter(first)).is_empty()
  if is_single and plain_form(try after_letter(second)) is "" | "s" { next } else { none }
}

// Returns none unless `word` starts with a letter of an alphabet.
fn after_letter(word: Str) -> Str? {
  first = try word.chars.first()
  if unicode.is_upper(first) or unicode.is_lower(first) { word[first.utf8_size()..] } else { none }
}

// "Vitamin D & MS" isn't the plural of "D&M".
const not_plural_letters: Set<Text> = set_of("MS US us")
