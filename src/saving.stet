// Makes changes durable, by appending them to the log or else flushing them into a run. The caller
// has to have locked out other writers since before it opened its snapshot.
import io
import ./drafts
import ./entries { Changes }
import ./links
import ./log { Manifest }
import ./marks { Mark }
import ./merging
import ./runs { Run }
import ./snapshots { Snapshot }

// Makes the changes durable, along with the snapshot that they were decided on.
pub fn save(folder: io.Folder, take snapshot: Snapshot, take changes: Changes) {
  claim if succeeds { append returned _ or flush returned _ }
  claim before io.Folder.remove(_, path, _) {
    path == drafts.file_name or start_log returned _ or append returned _
  }

  // Nobody is answered until the mark is saved, and the mark is never ahead of the durable log.
  claim if succeeds { marks.write returned _ }
  claim before marks.write(_, mark) { has_saved_log_at(mark) }

  // These changes are the ones that are saved, and an interrupted writer's log is never relied on.
  claim before flush(_, _, flushed, _) { flushed == changes }
  claim before append(_, _, appended) { appended == changes and not snapshot.log.was_interrupted }

  manifest = snapshot.log.manifest
  unflushed = snapshot.log.changes.size() + changes.size()

  // What an interrupted writer left may read back without being on the disk, even after a sync. So
  // it isn't added to, but copied into a run.
  if unflushed <= manifest.settings.log_limit and not snapshot.log.was_interrupted {
    marks.write(folder, append(folder, snapshot.log, changes))
    remove_unused_runs(folder, manifest)
  } else {
    sizes = manifest.runs.map(summary => summary.record_count)
    flush(folder, snapshot, changes, kept: merging.runs_to_keep(sizes, unflushed))
  }
}

spec fn has_saved_log_at(mark: Mark) -> Bool {
  (last append returned reached and reached == mark) or any drafts.save(_, path, head) returned _ {
    path == log.file_name and mark == Mark.at_start(mark.generation, head)
  }
}

// Returns how far the log is now durable.
fn append(folder: io.Folder, contents: log.Contents, changes: Changes) -> Mark {
  claim if succeeds { io.Appender.sync returned _ }
  claim if succeeds and not changes.is_empty() { io.Appender.add returned _ }
  claim if succeeds {
    after io.Appender.add(_, _) returned _ { io.Appender.sync returned _ }
  }

  claim before io.Appender.add(_, _) { io.Appender.sync returned _ }

  // A receipt is never written until its batch is durable.
  claim before io.Appender.add(_, _) {
    after io.Appender.add(_, _) returned _ { io.Appender.sync returned _ }
  }

  manifest = contents.manifest
  if not changes.is_empty() and needs_copy(folder.open(log.file_name), manifest) {
    drafts.save(folder, log.file_name, folder.read(log.file_name))
  }

  var appender = folder.open_appender(log.file_name)

  // The last writer may have been killed just before it synced its receipt, or the log's name. That
  // has to be durable before anything is added after it, or a score is refused because of it.
  appender.sync()
  if changes.is_empty() { return contents.last_mark() }
  batch = manifest.batch_frame(changes, appender.size)
  appender.add(batch)
  appender.sync()
  appender.add(manifest.receipt_frame(appender.size))
  appender.sync()
  contents.last_mark().after_batch(batch)
}

fn needs_copy(log_file: io.File, manifest: Manifest) -> Bool {
  links.is_shared(log_file) or not manifest.is_safe_to_extend(log_file.size())
}

// Writes one run in place of the log's records, the new ones, and all but the `kept` oldest runs.
// Nothing counts until the new log is saved. Before that the run is a stray file, which the next
// writer removes or writes over.
pub fn flush(folder: io.Folder, take snapshot: Snapshot, take changes: Changes, kept: Size) {
  claim if succeeds { start_log returned _ }
  claim before drafts.save(_, _, _) { runs.write returned _ }
  claim before io.Folder.remove(_, path, _) { path == drafts.file_name or start_log returned _ }

  // Turns never go back, and go on after every record that leaves the log or joins it in the run.
  claim before log.start(saved) {
    saved.next_turn >= snapshot.log.manifest.next_turn
      and every record in snapshot.log.changes.listed + changes.listed {
        record.entry.turn < saved.next_turn
      }
  }

  // Nor does a board become readable to a release that would misread it.
  claim before log.start(saved) {
    saved.features.are_just_those_of([
      snapshot.log.manifest.features,
      snapshot.log.changes.features,
      changes.features,
    ])
  }

  previous = copy snapshot.log.manifest
  generation = previous.generation + 1
  next_turn = log.turn_after(changes.listed, snapshot.log.next_turn())
  features = previous.features.union(snapshot.log.changes.features).union(changes.features)
  var sources = snapshot.into_runs().split_off(kept)
  sources.push(Run.of(changes))
  summary = runs.write(folder, generation, previous.settings.block_size, (tree, add) => {
    merging.each_survivor(sources, tree, add)
  })

  if not folder.exists(marks.file_name) { marks.start(folder, marks.blank) }
  summaries = previous.runs[..kept] + [summary]
  manifest = Manifest {
    ..previous,
    generation,
    next_turn,
    runs: summaries,
    is_marked: true,
    features,
  }

  start_log(folder, manifest)
  remove_unused_runs(folder, manifest)
}

// The mark's file has to be durable by now, since the new log is damaged without it.
pub fn start_log(folder: io.Folder, manifest: Manifest) {
  claim if succeeds {
    any drafts.save(_, path, _) returned _ { path == log.file_name }
  }

  head = log.start(manifest)
  drafts.save(folder, log.file_name, head)
  marks.write(folder, Mark.at_start(manifest.generation, head))
}

// This includes any that a killed writer left. `manifest` has to be durable by now.
fn remove_unused_runs(folder: io.Folder, manifest: Manifest) {
  for name in folder.list_names() {
    generation = runs.generation_of(name) else continue
    if manifest.runs.all(summary => summary.generation != generation) { folder.remove(name) }
  }
}
