test "filler, case, accents, punctuation and repeats are dropped" {
  expect stems("Don't ban the CAFÉ’s dogs, or any dog!") == ["ban", "cafe", "dog"]
  expect stems("cafe\u{301}s") == ["cafe"]
  expect stems("A 20mph limit on the M25") == ["20", "mph", "limit", "m25"]
  expect stems("Η Αθήνα") == ["η", "αθηνα"]
  expect stems("... ' to be or not to be").is_empty()
}

test "a word keeps the spelling that it first had" {
  expect of("'Fireworks' or a firework") == [Word { stem: "firework", written: "Fireworks" }]
}

test "quotation marks don't hide a possessive" {
  expect stems("s's'") == ["s"]
  expect of("‘children’s’") == [Word { stem: "child", written: "children’s" }]
}

test "the forms of a word have one stem" {
  forms = each(
    "ban bans banned banning",
    "close closes closed closing",
    "library libraries",
    "bus buses",
    "tax taxes taxed",
    "house houses housing",
    "speed speeds speeding",
    "supply supplies supplied",
    "fill filled filling",
    "staff staffing",
    "add added",
    "class classes",
    "child children children's",
    "reduce reduced reducing",
  )

  expect stems(forms).size == 1
}

test "so have those of the words that spelling alone would get wrong" {
  forms = each(
    "A&E A&Es",
    "1990 1990s",
    "go goes going",
    "up ups upped upping",
    "die dies died dying",
    "dye dyes dyed dyeing",
    "eye eyes eyed eying eyeing",
    "ox oxes",
    "ID IDs IDed",
    "free frees freed freeing",
    "exceed exceeds exceeded exceeding",
    "embed embeds embedded embedding",
    "infringe infringes infringed infringing",
    "sky skies",
    "ski skis skied skiing",
    "taxi taxis taxied taxiing taxying",
    "chilli chillies",
    "boycott boycotted",
    "programme programmes programmed programming",
    "traffic trafficked trafficking",
    "fuel fuelled fueled",
    "quiz quizzes quizzed",
    "focus focuses focused focussed",
    "iris irises",
    "gas gases gassed gassing",
    "bus buses busses bused bussed",
    "bias biases biased",
    "lens lenses",
    "status statuses",
    "summon summons summonses summoned summonsed",
  )

  expect stems(forms).size == 1
}

test "different words keep different stems" {
  expect stems(each("car care", "plan plane", "new news", "far fare", "red ring", "US use")).size
    == 2
}

test "so do those that differ by what could be an ending" {
  pair = each(
    "status statue",
    "Venus venue",
    "Lee Leeds",
    "ten tense",
    "tea tease",
    "era erase",
    "ski sky",
    "die dye",
    "EV eve",
    "US U",
    "set setts",
    "prince princess",
    "loss lose",
    "stamp stampede",
    "subsidy subsidise",
    "10 100",
    "100 1000",
  )

  expect stems(pair).size == 2
}

// A question quotes a word as it was written, and the answer names it the same way.
test "a word as it was written reads back as the same word" (text: Text) {
  for word in of(text) { expect stems(word.written) == [word.stem] }
}

// Every way of putting some of a word's letters in capitals.
fn casings(word: Str) -> List<Text> {
  var all: List<Text> = [""]
  for letter in word.chars {
    all = all.flat_map(start => ["{start}{letter}", "{start}{unicode.upper_char(letter)}"])
  }

  all
}

test "of all filler in any case, just WHO, ME and IT are words" {
  (before, after) = each(("", ""), ("‘", "’"), ("who, me or it: ", "."), ("", "'s"), ("", "’S"))
  spellings = filler.keys().flat_map(word => casings(word))
  expect spellings.filter(word => is_meaningful("{before}{word}{after}")) == ["IT", "ME", "WHO"]
  expect stems(["IT", "ME", "WHO"].map(name => "{before}{name}{after}").join(" "))
    == stems("IT ME WHO")
  expect stems("IT ME WHO").size == 3
}

const alphabet = "a b c d e f g h i j k l m n o p q r s t u v w x y z"

test "letters joined by & are one word of their own, however they're spaced, cased or ended" {
  var seen = Set.of(stems(alphabet))
  pairs = made_up(alphabet, made_up("&", alphabet).join(" "))
  for name in pairs + made_up("a&e& m&s&", alphabet) {
    [stem] = stems(name) else panic("{name} isn't one word")
    expect seen.add(stem) and stems(name.replace("&", "")) != [stem]
    for join in ["&", " & ", "& ", "\u{a0} &"] {
      for cased in [copy name, name.upper_ascii()] {
        for ending in ["", "s", "S", "'s", "’S"] {
          written = cased.replace("&", join) + ending
          if [" us", " US", " MS"].any(word => written.ends_with(word)) { continue }  // See below.
          expect of("the '{written}', please") == [Word { stem, written }]
        }
      }
    }
  }
}

test "an & joins nothing but single letters" {
  (letter, other) =
    (each("B", "a"), each("fish", "AT", "5", "B2", "O'Dell", "US", "us", "MS", "犬", ""))
  expect of("{letter} & {other}") == of("{letter} and {other}")
  expect of("{other} & {letter}") == of("{other} and {letter}")
  expect of("{other}&{letter}") == of("{other} and {letter}")
  expect stems(each("B && Q", "B, & Q", "Bs & Qs", "B's & Q's")) == ["b", "q"]
}

test "nor does a quotation mark or a possessive make US a letter's plural" {
  expect stems(each("e& us'", "‘E & US’", "E & US's")) == ["e", "us"]
}

type Piece = a | e | es | me | us | and_sign | space | quote | capital

// Drawn text seldom has an & between two letters.
test "a word from among single letters and signs reads back as itself" (pieces: List<Piece>) {
  var text = ""
  for piece in pieces {
    match piece {
      :and_sign => text.add("&")
      :space => text.add(" ")
      :quote => text.add("'")
      :capital => text = text.upper_ascii()
      else => text.add(piece.name)
    }
  }

  for word in of(text) { expect of(word.written) == [word] }
}

// A number as people write it, with and without commas.
fn spellings_of(number: Int) -> List<Text> { ["{number}", number.with_commas()] }

test "a number is one word of its own, with or without its commas" (number: Size, other: Size) {
  for written in spellings_of(number) {
    expect of("(£{written}), please") == [Word { stem: "{number}", written }]
    for next in spellings_of(other) {
      expect stems("{written}, {next}") == stems("{number} {other}")
    }
  }
}

test "any other comma parts two words" {
  (before, after) =
    (each("1", "1,234", "M1"), each("2", "23", "2345", "23456", "23a", "a234", " 234", ",234"))
  expect of("{before},{after}") == of("{before} {after}")
  expect of("{before}a,234") == of("{before}a 234")
}

const unit_names = "mph kph km kg hr"

test "a unit is read as if there were a space after its number" (number: Size) {
  for written in spellings_of(number) + ["1.5"] {
    for unit in made_up(unit_names, "s 's").flat_map(it => casings(it))
        + unit_names.words().map(it => it) {
      expect of("{written}{unit}/day") == of("{written} {unit}/day")
    }
  }
}

test "any other mix of digits and letters is one word" {
  others = made_up("5 20", "G m k mp kmh kmss mphx km2 hour th")
    + made_up("M A1B", "20 20km 20mph")
    + made_up(unit_names, "20")
  expect others.filter(word => of(word).map(it => it.written) != [word]) == []
}

test "a possessive is the same word without its apostrophe" {
  owners = made_up("k gl bomb", "ab ack ow ame oo") + ["man", "woman", "child", "people"]
  plurals: List<Text> = ["men", "women", "children", "Women", "MEN", "firemen"]
  expect (owners + plurals).filter(word => stems("{word}s") != stems("{word}'s")) == []
}

table Bit  | spelled: Str {
  one      | "1"
  three    | "000"
  comma    | ","
  km       | "km"
  s        | "s"
  letter   | "B"
  and_sign | "&"
  quote    | "'"
  space    | " "
}

// Drawn text seldom has a comma or a unit after a digit.
test "a word from among digits, commas and units is as it was written, and reads back" (
  bits: List<Bit>,
) {
  text = bits.map(bit => bit.spelled).join("")
  for word in of(text) {
    expect text.contains(word.written) and of(word.written) == [word]
  }
}

// The rest goes the other way from the stemmer: it spells a word's forms as a grammar says to, and
// tries that on made-up words of every shape, which no list of exceptions can know.

fn ends_in(word: Str, endings: Str) -> Bool {
  endings.words().any(ending => word.ends_with(ending))
}

// "Stop" is "ccvc".
fn shape_of(word: Str) -> Text {
  word.bytes.map(letter => if "aeiou".has(letter) { "v" } else { "c" }).join("")
}

// Where stress or taste decides between two spellings, this gives both.
fn regular_forms(word: Str) -> List<Text> {
  shape = shape_of(word)
  start = word[..word.size - 1]
  if word.ends_with("y") and shape.ends_with("cc") {
    return ["{start}ies", "{start}ied", "{word}ing"]
  }

  if word.strip_suffix("ie") is some(rest) { return ["{word}s", "{word}d", "{rest}ying"] }
  if ends_in(word, "ee oe ye") { return ["{word}s", "{word}d", "{word}ing"] }
  if word.ends_with("e") { return ["{word}s", "{word}d", "{start}ing", "{word}ing"] }

  // Its -ied would spell the past tense of a word in -y, so such verbs are listed.
  if word.ends_with("i") { return ["{word}s", "{word}ing"] }

  // As "fezzes" and "embedded" show, these always double.
  if shape.ends_with("cvc") and word.ends_with("z") {
    return ["{word}zes", "{word}zed", "{word}zing"]
  }

  if shape.ends_with("cvc") and word.ends_with("ed") {
    return ["{word}s", "{word}ded", "{word}ding"]
  }

  var forms: List<Text> = [if ends_in(word, "s x z ch sh") { "{word}es" } else { "{word}s" }]
  if word.ends_with("o") { forms.push("{word}es") }

  is_long = shape.count("v") > 1
  may_double = (shape.ends_with("cvc") and not ends_in(word, "w x y")) or ends_in(word, "ial uel")
  if may_double {
    doubled = word + word[word.size - 1..]
    forms.extend(["{doubled}ed", "{doubled}ing"])
    if word.ends_with("s") { forms.push("{doubled}es") }
  }

  if is_long or not may_double { forms.extend(["{word}ed", "{word}ing"]) }
  if is_long and word.ends_with("ic") { forms.extend(["{word}ked", "{word}king"]) }
  forms
}

fn made_up(starts: Str, endings: Str) -> List<Text> {
  starts.words().list().flat_map(start => endings.words().map(ending => "{start}{ending}"))
}

const closed_endings = """
  ab ad ag al am an ap ar at ef ez ix ow ay ed ic ack ank ilt urd otch ash ail eam oof eed ing
  ill aff oss uzz ott urr
  """

const endings_in_e = "abe ade age ale ame ane ape are ate ede ice ise ose use inge urse ie oe ue ye"

fn has_one_stem(word: Str, forms: [Text]) -> Bool { forms.all(form => stems(form) == stems(word)) }

test "a word of any shape has the stem of its regular forms" {
  short = made_up("k z gl spl", "{closed_endings} {endings_in_e}")
    + made_up("gl spl", "y o oo")
    + made_up("a e i o u", "be ge pe xe ze bb zz lk")
  long = made_up("bomb unkr tarapl", "{closed_endings} {endings_in_e} y a i o u ee us is ial uel")
  misses = (short + long).filter(word => not has_one_stem(word, regular_forms(word)))
  expect misses == []
}

test "a word that's shortened onto another adds nothing to it" {
  endings = each("'s", "'d", "'ll", "'m", "'re", "'ve", "'d've", "’d", "’LL")
  all = filler.keys()
    + made_up("k gl bomb", "{closed_endings} {endings_in_e}")
    + ["O'Dell", "ma'am"]
  expect all.filter(word => stems("{word}{endings}") != stems(word)) == []
}

test "any other apostrophe is left out of its word" {
  expect stems("O'Dell ma'am d'Arcy o'clock") == stems("ODell maam dArcy oclock")
}

test "a word in -ing or -ed has the stem of its own plural" {
  for word in made_up("k gl bomb", "{closed_endings} {endings_in_e}") {
    for form in regular_forms(word).filter(each => ends_in(each, "ing ed")) {
      expect stems("{form}s") == stems(word)
    }
  }
}

test "an abbreviation or a number has the stem of its plural" {
  pairs = made_up("B E G K 4 M2", "A B E G I O P U V X Y 0 5")
  codes = pairs + made_up("C O", pairs.join(" ")) + ["B", "E", "5"]
  misses = codes.filter(code => is_meaningful(code) and not has_one_stem(code, ["{code}s"]))
  expect misses == ["BU", "GA"]  // Case is ignored, so their plurals are "bus" and "gas".
}

// A stemmer that cut every word short would pass the tests above.
test "words that share no form don't share a stem" {
  var word_with = Map<Text, Text>(), confused = List<(Text, Text)>()
  short = made_up("k z gl spl", "{closed_endings} {endings_in_e} a ee i y")
  long = made_up("bomb", "{closed_endings} y a i ee").filter(word => not ends_in(word, "ed ing"))
  for word in short + long {
    other = copy word_with.get_or_insert(stems(word)[0], word)
    if not regular_forms(word).any(form => regular_forms(other).has(form)) {
      confused.push((other, word))
    }
  }

  // A longer word may end in -ie, -y or -ye as it likes, as "auntie" and "stye" do.
  expect confused == [("glie", "glye"), ("splie", "splye")]
}
