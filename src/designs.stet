// The workshop's designs, each with its route through the stages.
import error
import json { Json }
import sql { Row }
import unicode
import server/db { Page, Tx }
import server/http { Created }
import server/owned
import server/row
import server/row_ids { Id }
import server/verbs { Verbs }
import ./access { Designs, Owner, Worker }
import ./stages { Allowance, Route, Stage, Step, Weight }

pub fn add_routes(edit router: http.Router<Text>) {
  router.query("GET /designs", list_designs)
  router.query("GET /designs/:id", show_design)
  router.change("PUT /designs/:id/stages/:stage", change_step)

  // This works through every design's name.
  router.with(http.Options { cpu: 2s }, group => group.change("POST /designs", add_design))
}

pub data Design is Json { id: Id<Designs>, name: Text, stages: Route }

pub fn Design.check_has(self, stage: Stage) {
  if not @stages.any(step => step.stage == stage) {
    fail error.bad_request("This design has no {stage}.", code: "no_such_stage")
  }
}

pub fn Design.stage_after(self, stage: Stage) -> Stage? {
  @stages.first_where(step => Int(step.stage) > Int(stage))?.stage
}

// Fails with 404 if there's no such design.
pub fn find(edit tx: Tx, id: Int) -> Design {
  named = error.found(tx.find<Named>(access.designs(), id))
  with_routes(edit tx, [named])[0]
}

pub fn all(edit tx: Tx) -> List<Design> {
  named = tx.all<Named>("select * from {access.designs()} order by id")
  with_routes(edit tx, named)
}

// Leaves out the ids that no design has.
pub fn with_ids(edit tx: Tx, ids: [Int]) -> List<Design> {
  named = tx.all<Named>("select * from {access.designs()} where id = any({ids}) order by id")
  with_routes(edit tx, named)
}

data Named is Row { id: Id<Designs>, name: Text }
data StoredStep is Row { design_id: Int, step: Step }

fn with_routes(edit tx: Tx, designs: [Named]) -> List<Design> {
  ids = designs.map(design => design.id.value)
  var steps = Map<Int, List<Step>>()
  for stored in tx.all<StoredStep>(
    "select * from {access.design_stages()} where design_id = any({ids}) order by stage"
  ) {
    steps.get_or_insert(stored.design_id, []).push(stored.step)
  }

  designs.map(design => Design {
    id: design.id,
    name: design.name,
    stages: steps.get(design.id.value) else panic("a design is saved with its stages"),
  })
}

type Name = Text where 1 <= it.char_count() <= 100
type NewName = Name where not unicode.trim(it).is_empty(), "can't be all white space"
data NewDesign is Json { name: NewName, stages: Route }

// Names that differ only in capitals, white space or how an accent is typed have the same key.
fn key_of(name: Str) -> Text { unicode.name_key(unicode.words(name).join(" ")) }

// Older designs may share a key, so it can't have a unique index. The transaction is serializable,
// so this still sees a name that's added at the same moment.
fn check_is_free(edit tx: Tx, name: Str) {
  key = key_of(name)
  if tx.all<Text>("select name from {access.designs()}").any(other => key_of(other) == key) {
    fail error.conflict("Another design has that name.", code: "name_taken")
  }
}

fn add_design(owner: Owner, edit tx: Tx, new: NewDesign) -> Created<Design> {
  check_is_free(edit tx, new.name)
  added = row.required(
    tx.execute_one<Named>(
      "insert into {access.designs_to_change(owner)} (name) values ({new.name}) returning *"
    )
  )

  for step in new.stages {
    tx.insert(access.design_stages_to_change(owner), StoredStep { design_id: added.id.value, step })
  }

  Created(Design { id: added.id, name: added.name, stages: new.stages })
}

fn list_designs(_: Worker, edit tx: Tx, paging: owned.Wanted<100>) -> Page<Design> {
  page = tx.page<Named>(access.designs(), "id", paging.page())
  Page { items: with_routes(edit tx, page.items), next: page.next }
}

fn show_design(_: Worker, edit tx: Tx, id: Int) -> Design { find(edit tx, id) }

data StepChange { allowance_percent: Allowance?, weight: Weight? }
StepChange is Json { null_is_none = false }

fn change_step(owner: Owner, edit tx: Tx, id: Int, stage: Stage, new: StepChange) -> Design {
  if new.allowance_percent is none and new.weight is none {
    fail error.bad_request("Give an allowance_percent, a weight or both.")
  }

  tx.must_change("""
    update {access.design_stages_to_change(owner)}
    set allowance_percent = coalesce({new.allowance_percent}, allowance_percent),
      weight = coalesce({new.weight}, weight)
    where design_id = {id} and stage = {stage}
    """)
  find(edit tx, id)
}
