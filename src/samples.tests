// Helpers for the tests that call a calculation directly, with no server.
import ./tiles { Batch }

pub fn batch(tiles: Size, percent: Size) -> Batch { Batch { tiles, work: tiles * percent } }
