// How a log that has bans or removals is written, until a rename changes its board.
//
// The release before renames could miss a renamed player, or list them under both names. As in
// plain_logs, these types have just its fields, and so keep other boards open to it.
import bytes { Bytes }
import ./entries { Changes, Record }
import ./log { Manifest, Settings }
import ./runs { Summary }

data UnrenamedManifest {
  settings: Settings,
  generation: Int,
  next_turn: Int,
  runs: List<Summary>,
  is_marked: Bool,
  is_moderated: Bool = false,
}

data UnrenamedBatch {
  records: List<Record>,
  held: List<Record> = [],
  banned: List<Record> = [],
  is_moderated: Bool = false,
}

UnrenamedManifest is Bytes { is_saved = true }
UnrenamedBatch is Bytes { is_saved = true }

// Returns none if that release has to refuse this manifest.
pub fn encode_manifest(manifest: Manifest) -> List<u8>? {
  claim (result is none) == manifest.has_renames

  Manifest { settings, generation, next_turn, runs, is_marked, is_moderated, has_renames } =
    manifest
  if has_renames { return none }
  bytes.encode(UnrenamedManifest { settings, generation, next_turn, runs, is_marked, is_moderated })
}

// Returns none if that release has to refuse this batch.
pub fn encode_batch(batch: Changes) -> List<u8>? {
  claim (result is none) == batch.has_renames

  Changes { listed, held, banned, is_moderated, has_renames } = batch
  if has_renames { return none }
  bytes.encode(UnrenamedBatch { records: listed, held, banned, is_moderated })
}
