// The stored data, and the rules that every change to it has to pass.
import server/saved_state { Tx }
import server/store
import ./access
import ./catalog { Catalog }

pub type State { pub catalog: Catalog = Catalog {} }
pub State is store.Tables

pub const database = saved_state.Database<State>.new()

pub State is saved_state.Stored {
  keeps_members = true

  fn rules(before: State, after: State, edit tx: Tx) {
    // A new table won't compile until it's listed here.
    State { catalog: Catalog { petitions, thesaurus } } = after
    is_clerk = tx.role >= access.clerk_role

    only_clerks = petitions.all_changes(before.catalog.petitions, (_, _, _) => is_clerk)
      and thesaurus.lists.all_changes(before.catalog.thesaurus.lists, (_, _, _) => is_clerk)
    tx.guard_rule("only clerks change the catalog", only_clerks)

    // What a citizen has said about a petition would be wrong if its words could change.
    words_are_fixed = petitions.all_changes(before.catalog.petitions, (_, was, now) => {
      was is none or now?.proposal == was?.proposal
    })

    tx.guard_rule("a published petition keeps its words", words_are_fixed)
  }
}
