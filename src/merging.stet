// Reads several runs as one, in which an entry's additions and cancellations meet and disappear.
part proofs/merging

import ./cursors { Cursor, comes_first }
import ./entries { Entry, Kind, Record, Tree }
import ./layouts { Files }
import ./runs { Run, all_records, are_whole, reads_match }
import ./standings { balance, mentions }

// `sources` has the runs that aren't used up, sorted by their next records, with the first last.
pub type Merge { pub readonly tree: Tree, sources: List<Source> }

type Source { head: Record, rest: Cursor }

// An entry, with its additions less its cancellations. It can have any number of each, since an
// unban adds the very entry that the ban canceled.
pub data Step { entry: Entry, balance: Int }

// The records that the merge hasn't come to yet.
pub spec fn Merge.remaining(self, files: Files) -> [Record] { remaining_in(@sources, files) }

// Whether the blocks that the merge holds are the ones that `files` describes.
pub spec fn Merge.fits(self, files: Files) -> Bool {
  are_in_line(@sources, @tree) and every source in @sources { source.fits(files, @tree) }
}

// Starts the merge after the entries that `is_passed` accepts.
pub fn Merge.after(runs: [Run], tree: Tree, is_passed: fn(Entry) -> Bool) -> Merge {
  claim if succeeds { result.tree == tree }
  claim every files: Files {
    if succeeds and can_start(runs, files, tree, is_passed) and reads_match(files) {
      result.fits(files)
        and starts_after(result.remaining(files), all_records(runs, files, tree), is_passed)
    }
  }

  var merge = Merge { tree, sources: [] }
  for run in runs {
    invariant merge.tree == tree

    source = Source.after(run, tree, is_passed) else continue
    merge.add(source)
  }

  merge
}

fn Source.after(run: read Run, tree: Tree, is_passed: fn(Entry) -> Bool) -> Source? {
  claim every files: Files {
    records = run.records(files, tree)
    if succeeds and run.is_whole(files) and comes_first(records, is_passed) and reads_match(files) {
      match result {
        some(source) =>
          source.fits(files, tree) and starts_after(source.remaining(files), records, is_passed)
        none => starts_after([], records, is_passed)
      }
    }
  }

  var rest = Cursor.new(run, tree)
  rest.seek(is_passed)
  prove every files: Files {
    records = run.records(files, tree)
    if run.is_whole(files) and comes_first(records, is_passed) and reads_match(files) {
      starts_after(records[rest.position(files)..], records, is_passed)
    }
  }

  head = try rest.next()
  Source { head, rest }
}

pub fn Merge.step(edit self) -> Step? {
  claim every files: Files {
    if succeeds and (old self).fits(files) and reads_match(files) {
      @fits(files) and is_step(result, (old self).remaining(files), @remaining(files), @tree)
    }
  }

  record = try @next_record()
  var net = record.kind.sign
  while @sources.last() is some(source) and source.head.entry == record.entry {
    invariant @tree == old @tree
    invariant every files: Files {
      if (old self).fits(files) and reads_match(files) {
        @fits(files)
          and takes_from_first(
            record.entry,
            net,
            (old self).remaining(files),
            @remaining(files),
            @tree,
          )
      }
    }

    net += source.head.kind.sign
    _ = @next_record()
  }

  prove every files: Files {
    if @fits(files) { @leads(files) }
  } by {
    the_last_source_leads(self, files)
  }

  Step { entry: take record.entry, balance: net }
}

// Whether a step of a merge may take the remaining records from `before` to `after`.
pub spec fn is_step(step: Step?, before: [Record], after: [Record], tree: Tree) -> Bool {
  some(taken) = step else return before.size == 0 and after.size == 0
  takes_from_first(taken.entry, taken.balance, before, after, tree)
    and (after.size == 0
      or any next in after { tree.is_first(next, after) and next.entry != taken.entry })
}

fn Merge.next_record(edit self) -> Record? {
  claim if succeeds { result == (old @sources).last()?.head }
  claim every files: Files {
    if succeeds and (old self).fits(files) and reads_match(files) {
      @fits(files) and match result {
        some(record) => takes_first(record, (old self).remaining(files), @remaining(files), @tree)
        none => (old self).remaining(files).size == 0 and @remaining(files).size == 0
      }
    }
  }

  prove every files: Files {
    if @fits(files) { @leads(files) }
  } by {
    the_last_source_leads(self, files)
  }

  edit source = @sources.last() else return none
  following = source.rest.next() else return @sources.pop()?.head
  record = replace(edit source.head, following)
  prove every files: Files {
    if (old self).fits(files) and reads_match(files) {
      (old @sources)[@sources.size - 1].remaining(files)
        == [record] + @sources[@sources.size - 1].remaining(files)
    }
  }

  prove every files: Files {
    if (old self).fits(files) and reads_match(files) {
      every each in @sources { each.fits(files, @tree) }
    }
  }

  prove every files: Files {
    if (old self).fits(files) and reads_match(files) {
      takes_first(record, (old self).remaining(files), @remaining(files), @tree)
    }
  }

  @sort_last_source()
  record
}

fn Merge.add(edit self, take source: Source) {
  claim every files: Files {
    if (old self).fits(files) and source.fits(files, @tree) { @fits(files) }
  }

  claim every files: Files {
    every record: Record {
      @remaining(files).count_of(record)
        == (old self).remaining(files).count_of(record) + source.remaining(files).count_of(record)
    }
  }

  @sources.push(source)
  @sort_last_source()
}

fn Merge.sort_last_source(edit self) {
  claim is_permutation(@sources, old @sources)
  claim every files: Files {
    every record: Record {
      @remaining(files).count_of(record) == (old self).remaining(files).count_of(record)
    }
  }

  claim if @sources.size > 0 and are_in_line((old @sources)[..@sources.size - 1], @tree) {
    are_in_line(@sources, @tree)
  }

  for at in reverse 1..@sources.size {
    invariant if @sources.size > 0 and are_in_line((old @sources)[..@sources.size - 1], @tree) {
      are_in_line_but(@sources, @tree, at - 1)
    }

    if not @tree.is_before(@sources[at - 1].head.entry, @sources[at].head.entry) { return }
    @sources.swap(at - 1, at)
  }
}

// Gives each record that doesn't cancel out, in order. A cancellation survives if its addition is
// in some other run. So if these are all of a board's runs, the survivors are its live entries.
//
// `visit` is let off the claims so that it may read blocks too, as `verify`'s does.
pub fn each_survivor<E>(runs: [Run], tree: Tree, visit: fn(take Record) fails E) {
  // Every entry is left as live or as canceled as it was, so no signed count changes.
  claim every files: Files {
    if succeeds and are_whole(runs, files) and reads_match(files) {
      every entry: Entry {
        given_balance(entry) == balance(all_records(runs, files, tree), entry)
      }
    }
  } except [visit]

  // No record is made up or repeated.
  claim every files: Files {
    if succeeds and are_whole(runs, files) and reads_match(files) {
      every record: Record {
        give(record).calls.size <= all_records(runs, files, tree).count_of(record)
      }
    }
  } except [visit]

  claim before give(record, _) {
    every files: Files {
      if are_whole(runs, files) and reads_match(files) { comes_after_those_given([record], tree) }
    }
  } except [visit]

  var merge = Merge.after(runs, tree, _ => false)
  while merge.step() is some(step) {
    invariant merge.tree == tree
    invariant every files: Files {
      records = all_records(runs, files, tree)
      rest = merge.remaining(files)
      if are_whole(runs, files) and reads_match(files) {
        merge.fits(files)
          and comes_after_those_given(rest, tree)
          and (every entry: Entry {
            given_balance(entry) + balance(rest, entry) == balance(records, entry)
          })
          and every record: Record {
            give(record).calls.size + rest.count_of(record) <= records.count_of(record)
          }
      }
    }

    give_survivors(step, visit)
  }
}

// No real history leaves more than one record of an entry. If there are more, `verify` has to see
// them.
fn give_survivors<E>(take step: Step, visit: fn(take Record) fails E) {
  claim before give(given, _) { given.entry == step.entry } except [visit]
  claim every give(given, _) returned _ { given.entry == step.entry } except [visit]
  claim if succeeds {
    every entry: Entry {
      given_balance(entry) == if entry == step.entry { step.balance } else { 0 }
    }
  } except [visit]

  claim if succeeds {
    every given: Record {
      give(given).calls.size
        == if given.entry == step.entry { max(given.kind.sign * step.balance, 0) } else { 0 }
    }
  } except [visit]

  if step.balance == 0 { return }
  copies = step.balance.abs()
  kind = if step.balance > 0 { Kind.addition } else { Kind.cancellation }
  record = Record { kind, entry: take step.entry }
  for done in 1..copies {
    invariant every entry: Entry {
      given_balance(entry) == if entry == record.entry { kind.sign * (done - 1) } else { 0 }
    }

    invariant every given: Record {
      give(given).calls.size == if given == record { done - 1 } else { 0 }
    }

    give(record, visit)
  }

  give(record, visit)
}

// Claims can name this call, and not one of `visit` itself.
fn give<E>(take record: Record, visit: fn(take Record) fails E) { visit(record) }

spec fn given_balance(entry: Entry) -> Int {
  give(Record { kind: :addition, entry }).calls.size
    - give(Record { kind: :cancellation, entry }).calls.size
}

spec fn comes_after_those_given(records: [Record], tree: Tree) -> Bool {
  every give(given, _) returned _ { tree.is_first(given, records) }
}

// Returns how many of the oldest runs a flush leaves alone. It merges the rest with its records.
pub fn runs_to_keep(sizes: [Size], flushed: Size) -> Size {
  claim result <= sizes.size

  // The newest run that stays is over twice as large as the one that's written. That keeps the
  // number of runs, and so the cost of a rank, logarithmic.
  claim result == 0 or sizes[result - 1] > 2 * (flushed + sizes[result..].sum())

  // And no run is rewritten for the sake of far fewer records.
  claim every i in result..sizes.size { sizes[i] <= 2 * (flushed + sizes[i + 1..].sum()) }

  var kept = sizes.size, merged = Int(flushed)
  while kept > 0 and sizes[kept - 1] <= 2 * merged {
    kept -= 1
    merged += sizes[kept]
  }

  kept
}
