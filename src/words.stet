// Reduces English text to the words that say what it's about. It splits the text, gives each word a
// plain spelling, drops the filler and stems the rest. NOTES.md has the rules, and their limits.
part splitting, spelling, filler, stemming

import text_search
import unicode

// Only a long run of text with no spaces has more. It's compared by its start.
const max_stem_bytes = 4_000

// Words are compared by `stem`, and shown to people as they were `written`.
pub data Word { stem: Text, written: Text }

// Returns each meaningful word of `text` once, in the order of its first use.
pub fn of(text: Str) -> List<Word> {
  var found = List<Word>(), seen = Set<Text>()
  for written in split(text) {
    plain = plain_form(written)
    if plain.is_empty() or (filler.has(plain) and not is_name(plain, written)) { continue }
    stem = copy stem_of(plain).first_bytes(max_stem_bytes)
    if seen.add(stem) { found.push(Word { stem, written }) }
  }

  found
}

pub fn stems(text: Str) -> List<Text> {
  // The catalog's indexes are keyed by these, and the store refuses a key of over 8,192 bytes. The
  // rest of that is for the row's id.
  claim every stem in result { stem.size <= 8_000 }

  of(text).map(word => word.stem)
}

pub fn is_meaningful(text: Str) -> Bool { not of(text).is_empty() }
