// What foremen record about the tiles. An entry is never edited: a wrong one is voided.
import error
import json { Json }
import sql { Row }
import time { Date }
import server/db { Page, Tx }
import server/http { Created }
import server/owned
import server/row
import server/row_ids { Id }
import server/verbs { Verbs }
import ./access { Entries, Worker }
import ./calendar { Day }
import ./designs { Design }
import ./notes { Note }
import ./stages { Stage }
import ./stock
import ./tiles { Percent, Pile, Tiles }

pub fn add_routes(edit router: http.Router<Text>) {
  router.change("POST /designs/:id/starts", record_start)
  router.change("POST /designs/:id/transfers", record_transfer)
  router.change("POST /designs/:id/breakages", record_breakage)
  router.change("POST /designs/:id/repaintings", record_repainting)
  router.change("POST /designs/:id/counts", record_count)
  router.query("GET /designs/:id/entries", list_entries)
  router.change("DELETE /entries/:id", void_entry)
}

type EntryKind = start | transfer | breakage | repainting | count
EntryKind is Json
EntryKind is Row

data NewEntry {
  kind: EntryKind,
  day: Day,
  stage: Stage,
  tiles: Int,
  note: Text?,
  to_stage: Stage? = none,  // A transfer that has none is to finished goods.
  percent_done: Int? = none,
  piles: json.AsText<List<Pile>>? = none,
}

data Entry is Json, Row {
  id: Id<Entries>,
  design_id: Int,
  kind: EntryKind,
  day: Date,
  stage: Stage,
  to_stage: Stage?,
  tiles: Int,
  percent_done: Int?,
  piles: json.AsText<List<Pile>>?,
  note: Text?,
  recorded_by: Int,
  voided_by: Int?,
}

data Start is Json { day: Day, tiles: Tiles, note: Note? }

fn record_start(worker: Worker, edit tx: Tx, id: Int, sent: Start) -> Created<Entry> {
  design = designs.find(edit tx, id)
  Start { day, tiles, note } = sent
  stage = design.stages[0].stage
  record(edit tx, worker, design, NewEntry { kind: :start, day, stage, tiles, note })
}

data Transfer is Json { day: Day, stage: Stage, tiles: Tiles, note: Note? }

fn record_transfer(worker: Worker, edit tx: Tx, id: Int, sent: Transfer) -> Created<Entry> {
  design = designs.find(edit tx, id)
  Transfer { day, stage, tiles, note } = sent
  to_stage = design.stage_after(stage)
  record(edit tx, worker, design, NewEntry { kind: :transfer, day, stage, tiles, note, to_stage })
}

data Breakage is Json { day: Day, stage: Stage, tiles: Tiles, percent_done: Percent, note: Note? }

fn record_breakage(worker: Worker, edit tx: Tx, id: Int, sent: Breakage) -> Created<Entry> {
  design = designs.find(edit tx, id)
  Breakage { day, stage, tiles, percent_done, note } = sent
  new = NewEntry { kind: :breakage, day, stage, tiles, note, percent_done }
  record(edit tx, worker, design, new)
}

// `stage` is where the tiles are, and they stay on its books while they're repainted.
// `percent_done` is how much of their painting was done over.
data Repainting is Json { day: Day, stage: Stage, tiles: Tiles, percent_done: Percent, note: Note? }

fn record_repainting(worker: Worker, edit tx: Tx, id: Int, sent: Repainting) -> Created<Entry> {
  design = designs.find(edit tx, id)
  Repainting { day, stage, tiles, percent_done, note } = sent
  design.check_has(:painting)
  if Int(stage) < Int(Stage.painting) {
    fail error.bad_request("Tiles in {stage} haven't been painted.", code: "not_painted")
  }

  new = NewEntry { kind: :repainting, day, stage, tiles, note, percent_done }
  record(edit tx, worker, design, new)
}

// All of the design's piles in that stage, at the end of the day. It needn't agree with the other
// entries yet, since a count is how a foreman finds that some are missing.
data Count is Json { day: Day, stage: Stage, piles: List<Pile>, note: Note? }

fn record_count(worker: Worker, edit tx: Tx, id: Int, sent: Count) -> Created<Entry> {
  design = designs.find(edit tx, id)
  Count { day, stage, piles, note } = sent
  tiles = piles.sum(pile => pile.tiles)
  new = NewEntry { kind: :count, day, stage, tiles, note, piles: json.AsText(piles) }
  record(edit tx, worker, design, new)
}

fn record(edit tx: Tx, worker: Worker, design: Design, new: NewEntry) -> Created<Entry> {
  design.check_has(new.stage)
  calendar.check_is_open(edit tx, new.day)
  entry = row.required(tx.execute_one<Entry>("""
    insert into {access.entries()}
      (design_id, kind, day, stage, to_stage, tiles, percent_done, piles, note, recorded_by)
    values ({design.id}, {new.kind}, {new.day}, {new.stage}, {new.to_stage}, {new.tiles},
      {new.percent_done}, {new.piles}, {new.note}, {access.account_id(worker)})
    returning *
    """))

  if new.kind is not :start | :count { stock.check_never_short(edit tx, entry.design_id) }
  Created(entry)
}

fn list_entries(_: Worker, edit tx: Tx, id: Int, paging: owned.Wanted<500>) -> Page<Entry> {
  design = designs.find(edit tx, id)
  tx.page<Entry>(access.entries().where("design_id = {design.id}"), "id desc", paging.page())
}

fn void_entry(worker: Worker, edit tx: Tx, id: Int) {
  entry = error.found(tx.find<Entry>(access.entries(), id))
  if entry.voided_by is not none { return }
  calendar.check_is_open(edit tx, entry.day)
  tx.must_change(
    "update {access.entries()} set voided_by = {access.account_id(worker)} where id = {id}"
  )
  stock.check_never_short(edit tx, entry.design_id)
}
