// The saved record of credited time.
import server/store
import ./units { Name }

data Total { seconds: Int }

// The key is the apprentice and then the supervisor.
pub type Ledger { totals: store.Table<(Name, Name), Total> = store.Table() }

pub Ledger is store.Tables

pub fn Ledger.new() -> Ledger { Ledger {} }

// How many seconds an apprentice has been credited under each supervisor.
pub fn Ledger.earned_by(self, apprentice: Name) -> List<(Name, Int)> {
  @totals.all().under(apprentice).map(row => (row.key().1, row.value().seconds))
}
