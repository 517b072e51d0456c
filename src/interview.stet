// One citizen's session. It knows nothing of the catalog.
import server/store
import ./proposal { Proposal }

pub type Interview { pub readonly proposal: Proposal, pub readonly started_at: Moment }

pub Interview is store.Row
pub Interview is Equal

pub fn Interview.new(take proposal: Proposal, now: Moment) -> Interview {
  Interview { proposal, started_at: now }
}

pub fn Interview.reword(edit self, take proposal: Proposal) { @proposal = proposal }
