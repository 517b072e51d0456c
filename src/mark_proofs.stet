// Proves that the rule for a new mark keeps petitions from ever being marked in a circle.
import ./catalog { Catalog }
import ./duplicates { Marks }

spec fn mark_of(catalog: Catalog, number: Int) -> Int? {
  catalog.petitions.row(number)?.duplicate_of
}

spec fn is_open(catalog: Catalog, number: Int) -> Bool {
  catalog.petitions.row(number)?.is_open == true
}

// Whether at most this many marks lead from a petition to one that has none.
spec fn ends_within(catalog: Catalog, number: Int, marks: Int) -> Bool {
  marks >= 0 and if mark_of(catalog, number) is some(next) { ends_within(catalog, next, marks - 1) }
}

spec fn ends(catalog: Catalog, number: Int) -> Bool {
  any marks: Marks { ends_within(catalog, number, marks.count) }
}

pub spec fn marks_end(catalog: Catalog) -> Bool {
  every number: Int {
    if mark_of(catalog, number) is not none {
      not is_open(catalog, number) and ends(catalog, number)
    }
  }
}

// Whether each mark is on a closed petition, and is an old one or names an open petition.
spec fn is_fair_change(before: Catalog, after: Catalog) -> Bool {
  every number: Int {
    if mark_of(after, number) is some(other) {
      not is_open(after, number) and (mark_of(before, number) == other or is_open(after, other))
    }
  }
}

pub proof fn none_at_first() { claim marks_end(Catalog {}) }

pub proof fn still_end(before: Catalog, after: Catalog) {
  claim if marks_end(before) and is_fair_change(before, after) { marks_end(after) }

  if not (marks_end(before) and is_fair_change(before, after)) { return }
  prove every number: Int { ends(after, number) } by {
    if mark_of(before, number) is none { one_more_at_most(before, after, number, 0) }

    // Its marks ended before the change, and now take at most one more.
    prove every marks: Marks {
      if ends_within(before, number, marks.count) { ends(after, number) }
    } by {
      // The prover can find this step by itself, but a reader needs it.
      one_more_at_most(before, after, number, marks.count)
    }
  }
}

// The old marks are followed as far as a new one, whose petition is open and so has none.
proof fn one_more_at_most(before: Catalog, after: Catalog, number: Int, marks: Int) {
  require is_fair_change(before, after), ends_within(before, number, marks)
  claim ends_within(after, number, marks + 1) and ends(after, number)
  decreases marks

  if mark_of(after, number) is some(next) and mark_of(before, number) == next {
    one_more_at_most(before, after, next, marks - 1)
  }

  prove ends_within(after, number, Marks { count: marks + 1 }.count)
}
