// Compares her matches, and the order of her questions, with a plain version of their rules. The
// catalogs have few words and over fifty petitions, so that many are alike on both sides of each
// limit.
import ./advisor
import ./catalog { Catalog }
import ./comparison { Comparison }
import ./helpers { asking, authority, catalog_of }
import ./interview { Aim, Choice, Fact, Interview, Verdict }
import ./places
import ./proposal { Proposal }
import ./query { query_for }
import ./ranking
import ./thesaurus { Synonyms }

type Token = ban | outlaw | bus | coach | night | school | park | road
type Place = leeds | york | hull | bath
data Sketch { first: Token, more: [Token?; 3], detail: Token?, place: Place }

const petition_count = 70
type Number = Int where 1 <= it <= petition_count

fn Sketch.action(self) -> List<Text> {
  Set.of([copy @first.name] + @more.filter_map(token => token.map(it => copy it.name))).keys()
}

fn Sketch.content(self) -> List<Text> {
  if @detail is some(token) { @action() + [copy token.name] } else { @action() }
}

fn Sketch.proposal(self) -> Proposal {
  asking(@action().join(" "), @place.name, details: @detail?.name else "")
}

fn catalog_from(published: [Sketch]) -> Catalog {
  var catalog = catalog_of(published.map(sketch => sketch.proposal()))
  catalog.thesaurus.lists.insert("ban", Synonyms(["ban", "outlaw"]))
  catalog
}

// Leeds and York lie within Hull, and Bath isn't on the map.
fn add_map(edit catalog: Catalog) {
  catalog.map.entries.insert("hull", places.Place { name: "Hull" })
  for name in ["leeds", "york"] {
    catalog.map.entries.insert(name, places.Place { name, within: "hull" })
  }
}

fn is_elsewhere(catalog: Catalog, hers: Place, theirs: Place) -> Bool {
  catalog.map.entries.size() > 0 and (hers, theirs) is (:leeds, :york) | (:york, :leeds)
}

fn count_shared(words: [Text], other: Sketch) -> Int {
  theirs = other.content().map(word => word.replace("outlaw", "ban"))
  words.count(word => theirs.has(word.replace("outlaw", "ban")))
}

fn is_mostly_in(one: Sketch, other: Sketch) -> Bool {
  count_shared(one.action(), other) > one.action().size / 2
}

// Returns the best ten, and those that follow. Only the scores come from the program.
fn plain_matches(
  catalog: Catalog,
  published: [Sketch],
  draft: Sketch,
  judged: [Int],
) -> (List<Int>, List<Int>) {
  Proposal { action, place, actor, details } = draft.proposal()
  query = query_for(catalog, action, place, actor, details)
  by_score = ranking.rank(catalog, query, also: List.filled_by(published.size, i => i + 1))
    .sorted_by(found => {
      (
        is_elsewhere(catalog, draft.place, published[found.number - 1].place),
        -found.score,
        found.number,
      )
    })
    .map(found => found.number)
  ranked = by_score.filter(number => count_shared(draft.content(), published[number - 1]) > 0)

  ten = copy ranked.first_items(10)
  very_close = ranked.first_items(50).filter(number => {
    is_mostly_in(draft, published[number - 1]) or is_mostly_in(published[number - 1], draft)
  })

  rest = by_score.filter(number => not ten.has(number))
  (ten, rest.filter(number => very_close.has(number) or judged.has(number)))
}

test "the ten are followed by the very close of the next forty, and by those that she has judged" (
  published: [Sketch; petition_count],
  size: Number,
  draft: Sketch,
  chosen: [Number; 4],
) {
  for (count, has_map) in [
    (size, false),
    (petition_count, false),
    (size, true),
    (petition_count, true),
  ] {
    var catalog = catalog_from(published[..count])
    if has_map { add_map(edit catalog) }
    judged = chosen.filter(number => number <= count).map(number => Int(number))
    var interview = Interview(draft.proposal(), Moment.epoch())
    for number in judged { interview.judge(number, Verdict { aim: :different }) }

    (ten, rest) = plain_matches(catalog, published[..count], draft, judged)
    expect comparison.compare(catalog, interview).map(each => each.found.number) == ten + rest
  }
}

fn is_ruled_out(compared: Comparison) -> Bool {
  compared.verdict is not none or compared.facts.any(fact => fact.answer is :no)
}

test "she's asked about the ten, then about the rest, and only then about an authority" (
  published: [Sketch; 25],
  draft: Sketch,
  choices: [Choice; 6],
) {
  var catalog = catalog_from(published)
  catalog.directory.entries.insert("named", authority("Parliament"))
  (ten, rest) = plain_matches(catalog, published, draft, [])

  var interview = Interview(draft.proposal(), Moment.epoch())
  loop {
    matches = comparison.compare(catalog, interview)
    settled =
      matches.filter(each => is_ruled_out(each) or not each.is_close).map(each => each.found.number)
    left_of_ten = ten.filter(number => not settled.has(number))
    left = if left_of_ten.is_empty() {
      rest.filter(number => not settled.has(number))
    } else {
      left_of_ten
    }

    match advisor.next_step(catalog, interview, matches) {
      :ask(:aim(number)) => {
        expect left.has(number)
        interview.judge(number, Verdict { aim: :different })
      }
      :ask(:difference(asked)) => {
        expect not asked.petitions.is_empty() and asked.petitions.all(number => left.has(number))
        answer = choices[interview.facts.size]  // There are three other places, and three topics.
        interview.learn(Fact { about: asked.about, subject: asked.subject, answer })
      }
      step => {
        expect left == [] and step == :offer("named")
        return
      }
    }
  }
}
