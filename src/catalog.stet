// Everything that is public.
import server/store
import ./proposal { Proposal }
import ./thesaurus { Thesaurus }

// What clerks call an entry in one of their lists.
pub type Label = Text where 1 <= it.size <= 64

pub data Petition { proposal: Proposal, published_at: Moment, is_open: Bool = true }

pub data Catalog {
  // By number. Petitions are numbered from 1 as they're published, and are never removed.
  petitions: store.Table<Int, Petition> = store.Table(),
  thesaurus: Thesaurus = Thesaurus {},
}

pub Catalog is store.Tables

// Returns the new petition's number.
pub fn Catalog.publish(edit self, take proposal: Proposal, now: Moment) -> Int {
  number = @petitions.size() + 1
  @petitions.insert(number, Petition { proposal, published_at: now })
  number
}
