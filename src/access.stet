// Who is calling, and which tables they may reach. A statement takes each table from one of these
// functions, so a handler can only touch what its caller's type allows.

import json { Json }
import keys
import sql { Row }
import server/auth
import server/http { SignedIn, Staff }
import server/row_ids
import server/tables
import server/verbs

// ## Callers

// In order of rank: each role may do all that the ones before it may.
pub type Role = foreman | bookkeeper | owner
pub Role is Json
pub Role is Row

const bookkeeper_rank = 1
expect bookkeeper_rank == Int(Role.bookkeeper)

pub type Worker = SignedIn<Text>  // in any role
pub type Bookkeeper = verbs.HasRole<Text, bookkeeper_rank>
pub type Owner = Staff<Text>

// The caller of a route that's open to every role, but shows money too. `keeper` is none for a
// foreman.
pub check MaybeBookkeeper { pub keeper: Bookkeeper? }

pub MaybeBookkeeper is verbs.Caller<Text> {
  checks = []
  never_refuses = true

  fn admit(take by: Worker, given: (), edit tx: verbs.NoDatabase) -> MaybeBookkeeper {
    if by.role < bookkeeper_rank { return MaybeBookkeeper { keeper: none } }
    MaybeBookkeeper { keeper: Bookkeeper.admit(by, given, edit tx) }
  }
}

// The first migration adds this account, whose token is a setting.
pub const first_owner_id = 1

pub fn sign_in(request: http.SignInRequest, owner_token: keys.Key) -> auth.SignIn<Text> {
  proof = auth.verify_key("OWNER_TOKEN", request.bearer(), owner_token) catch e {
    return auth.key_unavailable(e)
  }

  if proof is not none {
    return auth.by_proof_lookup(proof, _ => :found("{first_owner_id}", Int(Role.owner)))
  }

  auth.by_hash(request.bearer(), hash => {
    holder = Accounts.whole().find_by_token<TokenHolder>("token_hash", hash) else return :unknown
    :found("{holder.id}", Int(holder.role))
  })
}

data TokenHolder is Row { id: Int, role: Role }

pub fn account_id(worker: Worker) -> Int {
  worker.id.to_int() else panic("sign_in gives an account's id")
}

// ## Tables

pub type Accounts {}
Accounts is tables.Shared { name = "account" }

pub fn accounts(_: Owner) -> sql.Writable<Accounts, sql.Everyone> { Accounts.rows() }

pub type Designs {}
Designs is tables.Shared { name = "design" }

pub Designs is row_ids.Table {
  Key = Int
  fn column() -> row_ids.Column { Designs.whole().ids_in("id") }
}

pub fn designs() -> sql.Rows<Designs> { Designs.rows().read_only() }
pub fn designs_to_change(_: Owner) -> sql.Writable<Designs, sql.Everyone> { Designs.rows() }

pub type DesignStages {}
DesignStages is tables.Shared { name = "design_stage" }

pub fn design_stages() -> sql.Rows<DesignStages> { DesignStages.rows().read_only() }

pub fn design_stages_to_change(_: Owner) -> sql.Writable<DesignStages, sql.Everyone> {
  DesignStages.rows()
}

pub type Entries {}
Entries is tables.Shared { name = "entry" }

pub Entries is row_ids.Table {
  Key = Int
  fn column() -> row_ids.Column { Entries.whole().ids_in("id") }
}

pub fn entries() -> sql.Writable<Entries, sql.Everyone> { Entries.rows() }

// The entries that count.
pub fn standing_entries() -> sql.Rows<Entries> { entries().where("voided_by is null").read_only() }

pub type ClosedMonths {}
ClosedMonths is tables.Shared { name = "closed_month" }

pub fn closed_months() -> sql.Rows<ClosedMonths> { ClosedMonths.rows().read_only() }

pub fn closed_months_to_add(_: Bookkeeper) -> sql.Writable<ClosedMonths, sql.Everyone> {
  ClosedMonths.rows()
}

pub fn closed_months_to_reopen(_: Owner) -> sql.Writable<ClosedMonths, sql.Everyone> {
  ClosedMonths.rows()
}

// ## Tables with money in them
// Each function here takes a Bookkeeper, so a foreman's route can't reach them.

pub type Costs {}
Costs is tables.Shared { name = "cost" }

pub Costs is row_ids.Table {
  Key = Int
  fn column() -> row_ids.Column { Costs.whole().ids_in("id") }
}

pub fn costs(_: Bookkeeper) -> sql.Writable<Costs, sql.Everyone> { Costs.rows() }

pub type Bills {}
Bills is tables.Shared { name = "bill" }

pub Bills is row_ids.Table {
  Key = Int
  fn column() -> row_ids.Column { Bills.whole().ids_in("id") }
}

pub fn bills(_: Bookkeeper) -> sql.Writable<Bills, sql.Everyone> { Bills.rows() }

pub type ClosedDesigns {}
ClosedDesigns is tables.Shared { name = "closed_design" }

pub fn closed_designs(_: Bookkeeper) -> sql.Writable<ClosedDesigns, sql.Everyone> {
  ClosedDesigns.rows()
}

pub type ClosedStages {}
ClosedStages is tables.Shared { name = "closed_stage" }

pub fn closed_stages(_: Bookkeeper) -> sql.Writable<ClosedStages, sql.Everyone> {
  ClosedStages.rows()
}

pub type ClosedLines {}
ClosedLines is tables.Shared { name = "closed_line" }

pub fn closed_lines(_: Bookkeeper) -> sql.Writable<ClosedLines, sql.Everyone> { ClosedLines.rows() }

pub type ClosedShares {}
ClosedShares is tables.Shared { name = "closed_share" }

pub fn closed_shares(_: Bookkeeper) -> sql.Writable<ClosedShares, sql.Everyone> {
  ClosedShares.rows()
}
