import ./frames

test "the release before renames can read a manifest unless it has some" (manifest: Manifest) {
  file = log.start(manifest)
  payload = file[frames.header_size..]
  expect (bytes.try_decode<UnrenamedManifest>(payload) is none) == manifest.has_renames
  expect log.parse(file, "log").manifest == manifest
}

test "the release before renames can read a batch unless it has some" (
  manifest: Manifest,
  batch: Changes,
) {
  payload = manifest.batch_frame(batch, 0)[frames.header_size..]
  expect (bytes.try_decode<UnrenamedBatch>(payload) is none) == batch.has_renames
  expect bytes.try_decode<Changes>(payload) == batch
}
