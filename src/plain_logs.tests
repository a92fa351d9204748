import ./frames
import ./runs { Summary }

fn first_payload(file: [u8]) -> [u8] {
  frames.unseal(file, frames.Address { generation: 0, offset: 0 }) else panic("it's intact")
}

test "the earlier release can read a manifest unless it has a flag, and this one always can" (
  any_manifest: Manifest,
) {
  runs = any_manifest.runs.map(summary => Summary { ..summary, held: none, banned: none })
  manifest = Manifest { ..any_manifest, runs }
  file = log.start(manifest)
  expect (bytes.try_decode<PlainManifest>(first_payload(file)) is none)
    == (manifest.is_moderated or manifest.has_renames)
  expect log.parse(file, "log").manifest == manifest
}

test "the earlier release can read a batch unless it's moderated or has renames" (
  manifest: Manifest,
  listed: List<Record>,
  is_moderated: Bool,
  has_renames: Bool,
) {
  frame = manifest.batch_frame(Changes { listed, is_moderated, has_renames }, 0)
  expect bytes.try_decode<PlainBatch>(frame[frames.header_size..])?.records
    == if is_moderated or has_renames { none } else { listed }
}
