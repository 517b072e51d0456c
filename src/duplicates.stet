// Where to send a citizen whose petition has been closed as a duplicate. It's worked out at each
// request and never saved, so it follows the marks as they are now.
import ./catalog { Catalog }
import ./interview { Interview }

// An Int in here has no limit.
pub spec data Marks { count: Int }

// For claims: whether this many marks lead from `start` to `end`, with every petition before `end`
// closed.
pub spec fn leads_to(catalog: Catalog, start: Int, end: Int, marks: Int) -> Bool {
  if marks <= 0 { return marks == 0 and start == end }
  catalog.petitions.row(start) is some(petition)
    and not petition.is_open
    and petition.duplicate_of is some(next)
    and leads_to(catalog, next, end, marks - 1)
}

// For claims: whether any number of marks, even none, lead to this petition from one that she has
// called opposite.
pub spec fn marks_lead_from_opposite(catalog: Catalog, interview: Interview, number: Int) -> Bool {
  any from: Int {
    interview.verdicts.get(from)?.aim == :opposite
      and any marks: Marks { leads_to(catalog, from, number, marks.count) }
  }
}

spec fn starts_from(interview: Interview, number: Int) -> Bool {
  interview.outcome == :join(number)
    or interview.decision == :published(number)
    or (interview.decision is some(:declined(declined)) and declined.join_instead == number)
}

// Returns the petition that she's told to join now, if there is one.
pub fn join_now(catalog: Catalog, interview: Interview) -> Int? {
  // She's sent just where the marks lead, whenever that's open and no opposite one leads there.
  claim every end: Int {
    (result == end)
      == (catalog.petitions.row(end)?.is_open == true
        and not marks_lead_from_opposite(catalog, interview, end)
        and any from: Int {
          starts_from(interview, from) and any marks: Marks {
            marks.count >= 1 and leads_to(catalog, from, end, marks.count)
          }
        })
  }

  start = try interview.ended_with()
  if catalog.is_open(start) { return none }
  number = try first_open_from(catalog, start)

  // A clerk's mark doesn't overrule her "opposite".
  if is_or_replaces_opposite(catalog, interview, number) { none } else { number }
}

// Whether she has called this petition opposite, or one whose marks lead to it. This decides where
// others may send her. Her advice and her own choice go by `Interview.has_called_opposite`.
pub fn is_or_replaces_opposite(catalog: Catalog, interview: Interview, number: Int) -> Bool {
  claim result == marks_lead_from_opposite(catalog, interview, number)

  // So each claim about marks also covers the very petition that she has called opposite.
  claim if interview.verdicts.get(number)?.aim == :opposite { result }

  // Her petitions may share one long chain, so no mark is followed twice.
  var pending = interview.verdicts.keys().filter(from => interview.has_called_opposite(from))
  var passed = Set<Int>()
  loop {
    invariant not passed.has(number)
    invariant every from in pending {
      every marks: Marks {
        if leads_to(catalog, from, number, marks.count) {
          marks_lead_from_opposite(catalog, interview, number)
        }
      }
    }

    invariant every from: Int {
      if interview.has_called_opposite(from) { passed.has(from) or pending.has(from) }
    }

    invariant every from in passed {
      if mark_on(catalog, from) is some(next) { passed.has(next) or pending.has(next) }
    }

    at = pending.pop() else break
    if at == number { return true }
    if passed.add(at) and mark_on(catalog, at) is some(next) {
      prove every marks: Marks {
        if leads_to(catalog, next, number, marks.count) {
          leads_to(catalog, at, number, Marks { count: marks.count + 1 }.count)
        }
      }

      pending.push(next)
    }
  }

  prove every from in passed {
    every marks: Marks { not leads_to(catalog, from, number, marks.count) }
  } by {
    stays_within(catalog, passed, from, number, marks.count)
  }

  false
}

// The mark of a closed petition.
fn mark_on(catalog: Catalog, number: Int) -> Int? {
  try catalog.petitions.read(number, it => if it.is_open { none } else { it.duplicate_of })
}

// If no one mark leads out of a set of petitions, no chain of them does.
proof fn stays_within(catalog: Catalog, numbers: Set<Int>, start: Int, end: Int, marks: Int) {
  require numbers.has(start)
  require every from in numbers {
    if mark_on(catalog, from) is some(next) { numbers.has(next) }
  }

  claim if leads_to(catalog, start, end, marks) { numbers.has(end) }
  decreases max(marks, 0)

  if marks > 0 and mark_on(catalog, start) is some(next) {
    stays_within(catalog, numbers, next, end, marks - 1)
  }
}

// Returns none if the marks end at a closed petition. mark_proofs.stet shows that they always end.
fn first_open_from(catalog: Catalog, start: Int) -> Int? {
  claim if result is some(end) {
    catalog.petitions.row(end)?.is_open == true
      and any marks: Marks { leads_to(catalog, start, end, marks.count) }
  }

  claim every end: Int {
    every marks: Marks {
      if leads_to(catalog, start, end, marks.count)
          and catalog.petitions.row(end)?.is_open == true {
        result == end
      }
    }
  }

  var at = start
  spec var followed = 0
  loop {
    invariant followed >= 0
    invariant every end: Int {
      every marks: Marks {
        if leads_to(catalog, at, end, marks.count) {
          leads_to(catalog, start, end, marks.count + followed)
        }
      }
    }

    invariant every end: Int {
      every marks: Marks {
        if leads_to(catalog, start, end, marks.count)
            and catalog.petitions.row(end)?.is_open == true {
          leads_to(catalog, at, end, marks.count - followed)
        }
      }
    }

    (is_open, mark) = catalog.petitions.read(at, it => (it.is_open, it.duplicate_of))
      else panic("petitions are never removed")
    if is_open { return at }
    at = try mark
    spec followed += 1
  }
}
