// How a log is written until a ban, an unban, a removal or a rename changes its board.
//
// The release before those would read their records as other standings. It refuses any frame with
// a field that it doesn't know, even an empty one. So these types, which have just its fields, keep
// other boards open to it. They're only for writing, as the full types read them back.
import bytes { Bytes }
import ./entries { Changes, Record }
import ./log { Manifest, Settings }
import ./runs { Tree }

data PlainManifest {
  settings: Settings,
  generation: Int,
  next_turn: Int,
  runs: List<PlainSummary>,
  is_marked: Bool,
}

data PlainSummary { generation: Int, record_count: Size, by_place: Tree, by_player: Tree }

data PlainBatch { records: List<Record> }

PlainManifest is Bytes { is_saved = true }
PlainBatch is Bytes { is_saved = true }

// Returns none if that release has to refuse this manifest.
pub fn encode_manifest(manifest: Manifest) -> List<u8>? {
  claim if manifest.is_moderated or manifest.has_renames { result is none }

  Manifest { settings, generation, next_turn, runs, is_marked, is_moderated, has_renames } =
    manifest
  if is_moderated or has_renames { return none }
  if runs.any(run => run.held is not none or run.banned is not none) { return none }
  plain_runs = runs.map(run => PlainSummary {
    generation: run.generation,
    record_count: run.record_count,
    by_place: run.by_place,
    by_player: run.by_player,
  })

  bytes.encode(PlainManifest { settings, generation, next_turn, runs: plain_runs, is_marked })
}

// Returns none if that release has to refuse this batch.
pub fn encode_batch(batch: Changes) -> List<u8>? {
  claim if batch.is_moderated or batch.has_renames { result is none }

  Changes { listed, held, banned, is_moderated, has_renames } = batch
  if is_moderated or has_renames or not held.is_empty() or not banned.is_empty() { return none }
  bytes.encode(PlainBatch { records: listed })
}
