// An earlier release reads a frame just as the type of its format does.
import ./frames

fn payload_of(frame: [u8]) -> [u8] {
  frames.unseal(frame, frames.Address { generation: 0, offset: 0 }) else panic("it's intact")
}

test "a release can read a manifest unless it would misread it, and this one always can" (
  drawn: Manifest,
) {
  var manifest = copy drawn
  if each(false, true) {
    manifest.runs = drawn.runs.map(run => Summary { ..run, held: none, banned: none })
  }

  Features { is_moderated, has_renames } = manifest.features
  has_bans = not manifest.runs.all(run => (run.held, run.banned) == (none, none))
  file = log.start(manifest)
  expect (bytes.try_decode<PlainManifest>(payload_of(file)) is none)
    == (is_moderated or has_renames or has_bans)
  expect (bytes.try_decode<UnrenamedManifest>(payload_of(file)) is none) == has_renames
  expect log.parse(file, "log").manifest == manifest
}

test "a release can read a batch unless it would misread it, and this one always can" (
  manifest: Manifest,
  drawn: Changes,
) {
  batch = if each(false, true) { Changes { ..drawn, held: [], banned: [] } } else { copy drawn }
  Features { is_moderated, has_renames } = batch.features
  has_bans = batch.size() > batch.listed.size
  payload = manifest.batch_frame(batch, 0)[frames.header_size..]
  expect bytes.try_decode<PlainBatch>(payload)?.records
    == if is_moderated or has_renames or has_bans { none } else { batch.listed }
  expect (bytes.try_decode<UnrenamedBatch>(payload) is none) == has_renames
  expect decode_batch(payload) == batch
}
