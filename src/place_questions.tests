// Runs drawn interviews on the map, and checks each question against a plain version of its rules.
import ./advisor
import ./comparison
import ./helpers { on_map, potholes_in }
import ./interview { Choice, Fact, Interview, Verdict }

// A place's path begins with that of each place that it lies within.
table Spot   | path: Str {
  uk         | "u"
  england    | "ue"
  wales      | "uw"
  leeds      | "uel"
  york       | "uey"
  cardiff    | "uwc"
  headingley | "uelh"
  narnia     | ""
}

table plainly(is_same: Bool, is_off_map: Bool, is_wider: Bool, is_narrower: Bool) -> Str {
  true | _    | _    | _    => "same"
  _    | true | _    | _    => "unknown"
  _    | _    | true | _    => "wider"
  _    | _    | _    | true => "narrower"
  _    | _    | _    | _    => "elsewhere"
}

fn Spot.is_to(self, hers: Spot) -> Str {
  is_off_map = self is :narnia or hers is :narnia
  plainly(self == hers, is_off_map, hers.path.starts_with(@path), @path.starts_with(hers.path))
}

fn answer_to(interview: Interview, spot: Spot) -> Choice? {
  interview.facts.first_where(fact => fact.about is :place and fact.subject == spot.name)?.answer
}

fn is_left(interview: Interview, hers: Spot, number: Int, spot: Spot) -> Bool {
  is_part_refused = interview.facts.any(fact => fact.about is :part and fact.answer is :no)
  if interview.verdicts.has(number) or answer_to(interview, spot) == :no { return false }
  match spot.is_to(hers) {
    "narrower" => not is_part_refused
    "elsewhere" => answer_to(interview, spot) == :yes
    else => true
  }
}

test "on the map, she's asked just what's left, and then advised to submit" (
  spots: [Spot; 14],
  hers: Spot,
  unasked: [(Spot, Choice)?; 2],
  choices: [Choice; 9],
) {
  catalog = on_map(spots.map(spot => copy spot.name))
  var interview = Interview(potholes_in(hers.name), Moment.epoch())
  for (spot, answer) in unasked.filter_map(it => it) {
    interview.learn(Fact { about: :place, subject: spot.name, answer })
  }

  loop {
    matches = comparison.compare(catalog, interview)
    numbers = matches.map(each => each.found.number)
    expect matches.map(each => each.found.place_is.name)
      == numbers.map(n => spots[n - 1].is_to(hers))

    left = numbers.filter(n => is_left(interview, hers, n, spots[n - 1]))
    narrower = left.filter(n => spots[n - 1].is_to(hers) == "narrower")
    is_part_due = Set.of(narrower.map(n => spots[n - 1].name)).size >= 2
      and not interview.facts.any(fact => fact.about is :part)

    match advisor.next_step(catalog, interview, matches) {
      :ask(:aim(number)) => {
        spot = spots[number - 1]
        expect number == left[0]
        expect spot.is_to(hers) is "same" | "wider" or answer_to(interview, spot) is not none
        interview.judge(number, Verdict { aim: :different })
      }
      :ask(:difference(asked)) => {
        if asked.about is :part {
          expect is_part_due and asked.subject == hers.name and asked.petitions == narrower
        } else {
          spot = Spot.from_name(asked.subject) else panic("only the places differ")
          expect spot.is_to(hers) == "unknown"
            or (spot.is_to(hers) == "narrower" and not is_part_due)
          expect answer_to(interview, spot) is none and left.has(asked.petitions[0])
        }

        answer = choices[interview.facts.size]  // There are eight places, and one `part`.
        interview.learn(Fact { about: asked.about, subject: asked.subject, answer })
      }
      step => {
        expect left == [] and step == :submit
        return
      }
    }
  }
}
