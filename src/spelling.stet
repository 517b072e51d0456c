// The plain spelling of a word, by which the lists of filler and of exceptions know it.
part of words

// Drops its case, its accents, its apostrophes and a number's commas.
fn plain_form(written: Str) -> Text {
  without_apostrophes(text_search.fold(written).replace("’", "'").replace(",", ""))
}

// A possessive or a contraction goes with its apostrophe, or "I'd" would be "ID".
fn without_apostrophes(word: Str) -> Text {
  parts = word.split('\'').list()
  parts[0] + parts[1..].filter(part => not shortened.has(part)).join("")
}

const shortened: Set<Text> = set_of("d ll m re s ve")

fn is_apostrophe(c: Char) -> Bool { c is '\'' | '’' }

// Makes one of those lists from words that are parted by spaces.
fn set_of(text: Str) -> Set<Text> { Set.of(text.words().map(word => copy word)) }
