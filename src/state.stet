// The stored data, and the rules that every change to it has to pass.
import codec
import server/saved_state { Tx }
import server/store
import ./terms { Terms }

pub const admin_role = 1

pub data Tender { terms: Terms }

pub data TenderIndexes { closes_at: store.Index<Moment> }

pub TenderIndexes is store.Indexes<Text, Tender> {
  fn add_keys(edit self, _id: Text, tender: Tender) { @closes_at.add(tender.terms.closes_at) }
}

pub type State {
  pub tenders: store.Table<Text, Tender, store.InMemory, TenderIndexes> = store.Table(),
}

pub State is store.Tables

pub const database = saved_state.Database<State>.new()

// `tx.new_id()` begins with a counter, which would show how busy the bidders have been.
pub fn new_id() -> Text { codec.hex(Random.bytes(16)) }

pub State is saved_state.Stored {
  keeps_members = true

  fn rules(before: State, after: State, edit tx: Tx) {
    State { tenders } = after  // A new table won't compile until it's listed here.

    by_admin = tenders.all_changes(before.tenders, (_, was, _) => {
      was is not none or tx.role >= admin_role
    })

    tx.guard_rule("only the administrator publishes a tender", by_admin)

    terms_fixed = tenders.all_changes(before.tenders, (_, was, now) => {
      was is none or now?.terms == was?.terms
    })

    tx.guard_rule("a published tender keeps its terms", terms_fixed)
  }
}
