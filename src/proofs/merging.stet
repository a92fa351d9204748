// Why a merge takes its runs' records in order, and each of them once.
part of merging

spec fn Source.remaining(self, files: Files) -> [Record] {
  records = @rest.records(files)
  [@head] + records[@rest.position(files).clamp(0, records.size)..]
}

spec fn remaining_in(sources: [Source], files: Files) -> [Record] {
  sources.flat_map(source => source.remaining(files))
}

spec fn Source.fits(self, files: Files, tree: Tree) -> Bool {
  @rest.fits(files) and tree.sorts(@remaining(files))
}

spec fn are_in_line(sources: [Source], tree: Tree) -> Bool {
  every j in 0..sources.size {
    every i in 0..j {
      not tree.is_before(sources[i].head.entry, sources[j].head.entry)
    }
  }
}

// Whether the sources are in line, except that one of them may belong further down.
spec fn are_in_line_but(sources: [Source], tree: Tree, moving: Int) -> Bool {
  every j in 0..sources.size {
    every i in 0..j {
      j == moving or not tree.is_before(sources[i].head.entry, sources[j].head.entry)
    }
  }
}

pub spec fn can_start(runs: [Run], files: Files, tree: Tree, is_passed: fn(Entry) -> Bool) -> Bool {
  every run in runs {
    run.is_whole(files) and comes_first(run.records(files, tree), is_passed)
  }
}

// Whether `rest` has just the records that aren't passed.
pub spec fn starts_after(rest: [Record], records: [Record], is_passed: fn(Entry) -> Bool) -> Bool {
  every record: Record {
    rest.count_of(record) == if is_passed(record.entry) { 0 } else { records.count_of(record) }
  }
}

// Whether `record` is the first of `before`, and `after` has the others.
pub spec fn takes_first(record: Record, before: [Record], after: [Record], tree: Tree) -> Bool {
  tree.is_first(record, before) and every other: Record {
    before.count_of(other) == after.count_of(other) + Int(other == record)
  }
}

// Whether `entry` is the first in `before`, and `after` only lacks records of it, whose additions
// less cancellations are `net`.
pub spec fn takes_from_first(
  entry: Entry,
  net: Int,
  before: [Record],
  after: [Record],
  tree: Tree,
) -> Bool {
  mentions(before, entry)
    and (every other in before { not tree.is_before(other.entry, entry) })
    and balance(before, entry) == balance(after, entry) + net
    and every record: Record {
      if record.entry == entry {
        after.count_of(record) <= before.count_of(record)
      } else {
        after.count_of(record) == before.count_of(record)
      }
    }
}

spec fn Merge.leads(self, files: Files) -> Bool {
  match @sources.last() {
    some(source) =>
      @remaining(files).has(source.head) and @tree.is_first(source.head, @remaining(files))
    none => @remaining(files).size == 0
  }
}

proof fn the_last_source_leads(merge: Merge, files: Files) {
  require merge.fits(files)
  claim merge.leads(files)

  if merge.sources.last() is some(last) {
    prove every source in merge.sources { merge.tree.is_first(last.head, source.remaining(files)) }
  }
}

// So reordering the sources changes nothing.
proof fn copies_add_up(sources: [Source], files: Files, record: Record) {
  about remaining_in(sources, files).count_of(record)
  claim remaining_in(sources, files).count_of(record)
    == sources.sum(source => source.remaining(files).count_of(record))
}
