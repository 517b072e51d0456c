type Number = Int where 0 <= it <= 13
type Change = put(Number, Number?) | remove(Number)

// The plain version goes up from every place. `withins` has each one's `within`.
fn is_plainly_sound(withins: Map<Int, Int?>) -> Bool {
  withins.all((number, _) => {
    var chain: List<Int> = [number]
    loop {
      within = withins.get(chain[chain.size - 1]) else return false
      wider = within else return chain.size <= 10
      if chain.has(wider) { return false }
      chain.push(wider)
    }
  })
}

test "a change has a flaw just when the plain version finds the map unsound" (
  changes: List<Change>,
) {
  // It starts with a chain of eight and another of four, so that many changes are near the limit.
  start = List.filled_by(12, n => Change.put(n, if n % 8 == 0 { none } else { n - 1 }))
  var map = PlaceMap {}, withins = Map<Int, Int?>()
  for change in start + changes {
    var changed = copy map, plain = copy withins
    id = match change {
      :put(number, within) => {
        changed.entries.put("{number}", Place { name: "Ham", within: within.map(n => "{n}") })
        plain[number] = within.map(n => Int(n))
        "{number}"
      }
      :remove(number) => {
        changed.entries.remove("{number}")
        _ = plain.swap_remove(number)
        "{number}"
      }
    }

    expect (changed.flaw_at(id) is none) == is_plainly_sound(plain)
    if is_plainly_sound(plain) { (map, withins) = (changed, plain) }
  }
}
