// The words that say nothing of what a text is about.
part of words

// "Not" and its kin are here on purpose. Wording can't tell what side a petition is on, so
// opposites should match, and the citizen is asked.
const filler: Set<Text> = set_of("""
  a about after again against all also am an and any are as at be because been before being
  between both but by can cannot cant could did do does doesnt doing dont during each every for
  from had has have having he her here him his how i if in into is isnt it its just let make may me
  might more most much must my near need no nor not of on once only onto or other our over own
  petition please shall she should shouldnt so some such than that the their them then there these
  they this those through to too until upon very want was we were what when where which while who
  whom why will with within wont would you your
  """)

// "WHO", "ME" and "IT" are names when they're in capitals. No other filler is, since people write
// "Do NOT". An ending, as in "WHO's", may be in either case.
fn is_name(plain: Str, written: Str) -> Bool {
  plain is "who" | "me" | "it" and written.char_list().first_items(plain.size).all(unicode.is_upper)
}
