// The formats of a log's frames, which decide the releases that may read a board.
//
// A release refuses any frame with a field that it doesn't know, even an empty one. So each frame
// is written in the oldest format whose release would read it rightly. That shuts out a release
// which would misread the board, and leaves any other board open to it.
//
// Every format is read back as the full one, whose newer fields have defaults. That also reads two
// formats which are no longer written: one has no `is_marked`, and the first release's has no
// checksums of roots either. So their releases refuse every manifest that this one writes.
import bytes { Bytes }
import ./entries { Changes, Record }
import ./log { Manifest, Settings }
import ./runs { StoredTree, Summary }

// What has been used, of the things that some earlier release would misread. A batch has those of
// its own records, and a manifest those of every batch that has ever been flushed.
pub data Features {
  is_moderated: Bool = false,  // a ban, an unban or a removal
  has_renames: Bool = false,
}

pub fn Features.union(self, other: Features) -> Features {
  Features {
    is_moderated: @is_moderated or other.is_moderated,
    has_renames: @has_renames or other.has_renames,
  }
}

pub spec fn Features.are_just_those_of(self, parts: [Features]) -> Bool {
  @is_moderated == parts.any(part => part.is_moderated)
    and @has_renames == parts.any(part => part.has_renames)
}

pub type Format =
  | plain      // That of the release before `ban`, which would list banned or removed players.
  | unrenamed  // That of the release before `rename`, which could miss a player or list them twice.
  | full

// `holds_bans` means that there are bans or held scores to save, which `plain` has no fields for.
fn oldest_format(features: Features, holds_bans: Bool) -> Format {
  if features.has_renames { return :full }
  if features.is_moderated or holds_bans { :unrenamed } else { :plain }
}

pub fn of_manifest(manifest: Manifest) -> Format {
  claim shuts_out_misreaders(result, manifest.features)

  holds_bans = manifest.runs.any(run => run.held is not none or run.banned is not none)
  oldest_format(manifest.features, holds_bans)
}

pub fn of_batch(batch: Changes) -> Format {
  claim shuts_out_misreaders(result, batch.features)

  oldest_format(batch.features, not batch.held.is_empty() or not batch.banned.is_empty())
}

spec fn shuts_out_misreaders(format: Format, features: Features) -> Bool {
  (format is :full) == features.has_renames and not (format is :plain and features.is_moderated)
}

data PlainManifest {
  settings: Settings,
  generation: Int,
  next_turn: Int,
  runs: List<PlainSummary>,
  is_marked: Bool,
}

data PlainSummary {
  generation: Int,
  record_count: Size,
  by_place: StoredTree,
  by_player: StoredTree,
}

data UnrenamedManifest {
  settings: Settings,
  generation: Int,
  next_turn: Int,
  runs: List<Summary>,
  is_marked: Bool,
  is_moderated: Bool = false,
}

data FullManifest {
  settings: Settings,
  generation: Int = 0,
  next_turn: Int = 0,
  runs: List<Summary> = [],
  is_marked: Bool = false,
  is_moderated: Bool = false,
  has_renames: Bool = false,
}

PlainManifest is Bytes { is_saved = true }
UnrenamedManifest is Bytes { is_saved = true }
FullManifest is Bytes { is_saved = true }

pub fn encode_manifest(manifest: Manifest) -> List<u8> {
  claim before bytes.encode<PlainManifest>(_) { of_manifest(manifest) is :plain }
  claim before bytes.encode<UnrenamedManifest>(_) { of_manifest(manifest) is :unrenamed }

  Manifest { settings, generation, next_turn, runs, is_marked, features } = manifest
  Features { is_moderated, has_renames } = features
  match of_manifest(manifest) {
    :plain => {
      plain_runs = runs.map(run => PlainSummary {
        generation: run.generation,
        record_count: run.record_count,
        by_place: run.by_place,
        by_player: run.by_player,
      })

      bytes.encode(PlainManifest { settings, generation, next_turn, runs: plain_runs, is_marked })
    }
    :unrenamed => bytes.encode(UnrenamedManifest {
      settings,
      generation,
      next_turn,
      runs,
      is_marked,
      is_moderated,
    })
    :full => bytes.encode(FullManifest {
      settings,
      generation,
      next_turn,
      runs,
      is_marked,
      is_moderated,
      has_renames,
    })
  }
}

pub fn decode_manifest(payload: [u8]) -> Manifest? {
  saved = try bytes.try_decode<FullManifest>(payload)
  FullManifest { settings, generation, next_turn, runs, is_marked, is_moderated, has_renames } =
    take saved
  features = Features { is_moderated, has_renames }
  Manifest { settings, generation, next_turn, runs, is_marked, features }
}

// A batch's `records` are those of its listed entries.
data PlainBatch { records: List<Record> }

data UnrenamedBatch {
  records: List<Record>,
  held: List<Record> = [],
  banned: List<Record> = [],
  is_moderated: Bool = false,
}

data FullBatch {
  records: List<Record> = [],
  held: List<Record> = [],
  banned: List<Record> = [],
  is_moderated: Bool = false,
  has_renames: Bool = false,
}

PlainBatch is Bytes { is_saved = true }
UnrenamedBatch is Bytes { is_saved = true }
FullBatch is Bytes { is_saved = true }

pub fn encode_batch(batch: Changes) -> List<u8> {
  claim before bytes.encode<PlainBatch>(_) { of_batch(batch) is :plain }
  claim before bytes.encode<UnrenamedBatch>(_) { of_batch(batch) is :unrenamed }

  Changes { listed: records, held, banned, features } = batch
  Features { is_moderated, has_renames } = features
  match of_batch(batch) {
    :plain => bytes.encode(PlainBatch { records })
    :unrenamed => bytes.encode(UnrenamedBatch { records, held, banned, is_moderated })
    :full => bytes.encode(FullBatch { records, held, banned, is_moderated, has_renames })
  }
}

pub fn decode_batch(payload: [u8]) -> Changes? {
  saved = try bytes.try_decode<FullBatch>(payload)
  FullBatch { records, held, banned, is_moderated, has_renames } = take saved
  Changes { listed: records, held, banned, features: Features { is_moderated, has_renames } }
}
