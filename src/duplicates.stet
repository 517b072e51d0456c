// Where to send a citizen whose petition has been closed as a duplicate. It's worked out at each
// request and never saved, so it follows the marks as they are now.
import ./catalog { Catalog }
import ./interview { Interview }

// Returns the petition that she's told to join now, if there is one.
pub fn join_now(catalog: Catalog, interview: Interview) -> Int? {
  start = try interview.ended_with()
  if catalog.is_open(start) { return none }
  number = try first_open_from(catalog, start)

  // A clerk's mark doesn't overrule her "opposite".
  if interview.opposes(number) { none } else { number }
}

// Returns none if the marks end at a closed petition. They always end, since `State.rules` only
// lets a new one name a petition that's open.
fn first_open_from(catalog: Catalog, start: Int) -> Int? {
  var at = start
  loop {
    (is_open, mark) = catalog.petitions.read(at, it => (it.is_open, it.duplicate_of))
      else panic("petitions are never removed")
    if is_open { return at }
    at = try mark
  }
}
