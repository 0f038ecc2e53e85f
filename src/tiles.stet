// Numbers of tiles, what became of a stage's in a month, and how much of its breakage is ordinary.
import json { Json }
import ./stages { Allowance }

// How many tiles an entry, a pile or an order may have.
pub type Tiles = Int where 1 <= it <= 100_000_000

pub type Percent = Int where 0 <= it <= 100
pub data Pile is Json { tiles: Tiles, percent_done: Percent }

// Some tiles, and how far through their stage they are. `work` adds up each tile's percentage, so
// 100 of it makes one equivalent finished tile.
pub data Batch { tiles: Size = 0, work: Size = 0 } where work <= tiles * 100

pub type EquivalentTiles = Decimal(2)

pub data Outcome {
  passed_on: Size = 0,
  unfinished: Batch = Batch {},
  broken: Batch = Batch {},

  // Painting that was done over, on the stage's own tiles and on those of the stage after it.
  repainted: Batch = Batch {},
  repainted_for_next: Batch = Batch {},
}

fn Outcome.has_sound_tiles(self) -> Bool { @passed_on > 0 or @unfinished.tiles > 0 }

// Returns how many of the broken tiles are ordinary breakage. The rest are unusual loss.
//
// The allowance is a percentage of the tiles that were worked on, with the unfinished ones counted
// as equivalent finished tiles. So a pile that's only waiting for the kiln can't excuse a bad
// firing.
pub fn Outcome.ordinary_breakage(self, allowance: Allowance) -> Size {
  claim result <= @broken.tiles

  // It's within the allowance, and nothing that's within the allowance is called unusual.
  spec allowed_millionths =
    ((@passed_on + @broken.tiles) * 100 + @unfinished.work) * allowance.units
  claim result * 1_000_000 <= allowed_millionths
  claim if result < @broken.tiles and (@passed_on > 0 or @unfinished.tiles > 0) {
    (result + 1) * 1_000_000 > allowed_millionths
  }

  // Sound tiles pay for ordinary breakage, so there's none if no tile survived.
  claim if @passed_on == 0 and @unfinished.tiles == 0 { result == 0 }

  if not @has_sound_tiles() { return 0 }
  worked_on = (@passed_on + @broken.tiles) * 100 + @unfinished.work

  // Both `worked_on` and the allowance's percentage are in hundredths.
  allowed = worked_on.mul_div(allowance.units, 1_000_000, :floor) else never
  min(allowed, @broken.tiles)
}
