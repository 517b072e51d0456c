// Everything that is public.
import server/store
import ./authorities { Directory }
import ./places { PlaceMap }
import ./proposal { Proposal }
import ./thesaurus { Thesaurus }
import ./words

// What clerks call an entry in one of their lists.
pub type Label = Text
  where 1 <= it.size <= 64 and it.bytes.all(byte => byte is 'a'..='z' | '0'..='9' | '-')

pub data Petition {
  proposal: Proposal,
  published_at: Moment,
  is_open: Bool = true,
  duplicate_of: Int? = none,  // a clerk's mark on a closed petition, which names another
}

// Where in a petition a word is looked for. Its content is its action and its details together.
pub type Part = action | content | place | actor

// Only open petitions are indexed. `word` has a Part's name and a stem.
pub data PetitionIndexes { word: store.Index<(Text, Text)>, is_open: store.Index<Int> }

pub PetitionIndexes is store.Indexes<Int, Petition> {
  fn add_keys(edit self, _number: Int, petition: Petition) {
    claim every part: Part {
      every stem: Text {
        @word.has((part.name, stem))
          == ((old self).word.has((part.name, stem))
            or (petition.is_open and part.stems(petition.proposal).has(stem)))
      }
    }

    if not petition.is_open { return }
    @is_open.add(1)
    @add_words(:action, petition.proposal)
    @add_words(:content, petition.proposal)
    @add_words(:place, petition.proposal)
    @add_words(:actor, petition.proposal)
  }
}

fn PetitionIndexes.add_words(edit self, part: Part, proposal: Proposal) {
  claim identical(@is_open, old @is_open)
  claim every key: (Text, Text) {
    @word.has(key)
      == ((old self).word.has(key) or (key.0 == part.name and part.stems(proposal).has(key.1)))
  }

  stems = part.stems(proposal)
  for done, stem in stems {
    invariant every key: (Text, Text) {
      @word.has(key)
        == ((old self).word.has(key) or (key.0 == part.name and stems[..done].has(key.1)))
    }

    @word.add((part.name, stem))
  }
}

pub fn Part.of(self, proposal: Proposal) -> Text {
  match self {
    :action => proposal.action
    :content => "{proposal.action}. {proposal.details}"  // The stop keeps an "&" from joining them.
    :place => proposal.place
    :actor => proposal.actor
  }
}

pub fn Part.stems(self, proposal: Proposal) -> List<Text> { words.stems(@of(proposal)) }

pub data Catalog {
  // By number. Petitions are numbered from 1 as they're published, and are never removed.
  petitions: store.Table<Int, Petition, store.InMemory, PetitionIndexes> = store.Table(),
  thesaurus: Thesaurus = Thesaurus {},
  directory: Directory = Directory {},
  map: PlaceMap = PlaceMap {},
}

pub Catalog is store.Tables

// Returns the new petition's number.
pub fn Catalog.publish(edit self, take proposal: Proposal, now: Moment) -> Int {
  number = @petitions.size() + 1
  @petitions.insert(number, Petition { proposal, published_at: now })
  number
}

// For a number that came from the catalog, or was checked against it before it was saved.
pub fn Catalog.petition(self, number: Int) -> Petition {
  @petitions.get(number) else panic("petitions are never removed")
}

pub fn Catalog.is_open(self, number: Int) -> Bool {
  @petitions.get(number) is some(petition) and petition.is_open
}

pub fn Catalog.open_count(self) -> Int { @petitions.count_by(it => it.is_open, 1) }

// For claims: whether this is an open petition that has `stem` in `part`.
pub spec fn Catalog.uses(self, number: Int, part: Part, stem: Str) -> Bool {
  @petitions.row(number) is some(petition)
    and petition.is_open
    and part.stems(petition.proposal).has(stem)
}

// Returns the numbers of the open petitions that have `stem` in `part`, in ascending order.
pub fn Catalog.petitions_with(self, stem: Str, part: Part) -> List<Int> {
  claim every j in 0..result.size {
    every i in 0..j { result[i] < result[j] }
  }

  claim every number: Int { result.has(number) == @uses(number, part, stem) }

  @petitions.all_with_key(it => it.word, (part.name, stem)).keys()
}
