// Searches and reads one of a run's trees.
part proofs/cursors

import ./blocks { Branch, Extent, Leaf }
import ./entries { Entry, Gap, Kind, Record, Tree, signed_count }
import ./layouts { Files, Layout, Span }
import ./runs { Run, are_whole, reads_match }
import ./standings { mentions, signed_count_where }

// A position between two records. It keeps the blocks on the way from the root to that position,
// and nothing else is cached: searches come in order or close in on a point, so they share those.
pub type Cursor { run: read Run, tree: Tree, path: List<Step>, leaf: Frozen<Leaf>, at: Size }

// A branch on the path, and which of its children the path goes on to.
type Step { branch: Branch, child: Size }

pub spec fn Cursor.records(self, files: Files) -> [Record] { @layout(files).records }

// The number of records that are before the cursor.
pub spec fn Cursor.position(self, files: Files) -> Int {
  claim if @fits(files) { 0 <= result <= @records(files).size }

  span_at(@layout(files), @path, @path.size).from + @at
}

// Whether the blocks that the cursor holds are the ones that `files` describes.
pub spec fn Cursor.fits(self, files: Files) -> Bool {
  opaque

  layout = @layout(files)
  @run.is_whole(files)
    and (@run is :stored(_, _) or @path.size == 0)
    and is_path(layout, @path)
    and layout.has_leaf(@leaf, span_at(layout, @path, @path.size))
    and @at <= @leaf.entries.size
}

// Whether the cursor is in the same leaf as the record before it, as it is after a `seek`.
pub spec fn Cursor.is_after_seek(self, files: Files) -> Bool { @at > 0 or @position(files) == 0 }

// If the passed records come before all the others, whether they're the ones before `at`.
pub spec fn splits_at(records: [Record], at: Int, is_passed: fn(Entry) -> Bool) -> Bool {
  not comes_first(records, is_passed)
    or every i, record in records { is_passed(record.entry) == (i < at) }
}

pub spec fn comes_first(records: [Record], is_passed: fn(Entry) -> Bool) -> Bool {
  every j in 0..records.size {
    every i in 0..j {
      is_passed(records[i].entry) or not is_passed(records[j].entry)
    }
  }
}

// Returns a cursor that's before the first record.
pub fn Cursor.new(run: read Run, tree: Tree) -> Cursor {
  claim every files: Files {
    if succeeds and run.is_whole(files) and reads_match(files) {
      result.fits(files)
        and result.position(files) == 0
        and result.records(files) == run.records(files, tree)
    }
  }

  match run {
    :in_memory(leaves) => Cursor { run, tree, path: [], leaf: leaves.leaf(tree), at: 0 }
    :stored(_, summary) => {
      var cursor = Cursor { run, tree, path: [], leaf: Frozen.of(Leaf.of([])), at: 0 }
      if summary.stored(tree) is none { return cursor }
      cursor.descend(_ => false)
      prove every files: Files {
        if cursor.fits(files) { cursor.position(files) == 0 }
      } by {
        first_children_start_together(cursor.layout(files), cursor.path, 0)
      }

      cursor
    }
  }
}

// Returns a new cursor for each run.
pub fn cursors_on(runs: [Run], tree: Tree) -> List<Cursor> {
  claim every files: Files {
    if succeeds and are_whole(runs, files) and reads_match(files) {
      are_on(result, runs, tree, files)
    }
  }

  var cursors = List<Cursor>()
  for at, run in runs {
    invariant every files: Files {
      if are_whole(runs, files) and reads_match(files) { are_on(cursors, runs[..at], tree, files) }
    }

    cursors.push(Cursor.new(run, tree))
  }

  cursors
}

pub spec fn are_on(cursors: [Cursor], runs: [Run], tree: Tree, files: Files) -> Bool {
  cursors.size == runs.size and every at, run in runs {
    run.is_whole(files)
      and cursors[at].fits(files)
      and cursors[at].records(files) == run.records(files, tree)
  }
}

// Moves to just after the entries that `is_passed` accepts, which must come before all the others.
pub fn Cursor.seek(edit self, is_passed: fn(Entry) -> Bool) {
  claim every files: Files { @records(files) == (old self).records(files) }
  claim every files: Files {
    if succeeds and (old self).fits(files) and reads_match(files) {
      @fits(files)
        and splits_at(@records(files), @position(files), is_passed)
        and (@is_after_seek(files) or not comes_first(@records(files), is_passed))
    }
  }

  for level in 0..@path.size {
    child = @path[level].branch.child_for(is_passed)
    if child != @path[level].child {
      @switch_to(level, child, is_passed)
      break
    }
  }

  @at = @leaf.entries.partition_point(is_passed)
  prove every files: Files {
    if (old self).fits(files) and reads_match(files) { @fits(files) }
  }

  prove every files: Files {
    if @fits(files) {
      splits_at(@records(files), @position(files), is_passed)
        and (@is_after_seek(files) or not comes_first(@records(files), is_passed))
    }
  } by {
    search_ends_at_the_split(@layout(files), @path, @leaf, @at, is_passed)
  }
}

// Returns the additions less the cancellations that are before the cursor.
pub fn Cursor.count_before(self) -> Int {
  claim every files: Files {
    if @fits(files) { result == signed_count(@records(files)[..@position(files)]) }
  }

  @leaf.counts[@at]
}

// Moves as `seek` does, and returns the additions less the cancellations that it has passed. One
// running count stands for them all.
pub fn Cursor.count_passed(edit self, is_passed: fn(Entry) -> Bool) -> Int {
  claim every files: Files { @records(files) == (old self).records(files) }
  claim every files: Files {
    if succeeds and (old self).fits(files) and reads_match(files) {
      @fits(files)
        and (not comes_first(@records(files), is_passed)
          or result == signed_count_where(@records(files), is_passed))
    }
  }

  @seek(is_passed)

  // The passed records are just those before the cursor, and the running count is their sum.
  prove every files: Files {
    if (old self).fits(files) and reads_match(files) and comes_first(@records(files), is_passed) {
      signed_count(@records(files)[..@position(files)])
        == signed_count_where(@records(files), is_passed)
    }
  } by {
    running_count_is_exact(@records(files), @position(files), is_passed)
  }

  @count_before()
}

// Returns the entry that's before the cursor, after a `seek`.
pub fn Cursor.last_passed(self) -> read Entry? {
  claim every files: Files {
    if @fits(files) and @is_after_seek(files) {
      result == @records(files).get(@position(files) - 1)?.entry
    }
  }

  @leaf.entries.get(@at - 1)
}

// Returns the kind of the record that `last_passed` found.
pub fn Cursor.last_kind(self) -> Kind {
  claim every files: Files {
    if @fits(files) { result == @records(files).get(@position(files) - 1)?.kind }
  }

  @leaf.kind(@at - 1)
}

// Returns the record that's after the cursor, and moves past it.
pub fn Cursor.next(edit self) -> Record? {
  claim every files: Files { @records(files) == (old self).records(files) }
  claim every files: Files {
    if succeeds and (old self).fits(files) and reads_match(files) {
      @fits(files)
        and result == @records(files).get((old self).position(files))
        and @position(files) == (old self).position(files) + Int(result is not none)
    }
  }

  if @at == @leaf.entries.size {
    fork = @path.find_last_where(step => step.has_more())
    spec below = (fork else -1) + 1
    prove every files: Files {
      if @fits(files) { span_at(@layout(files), @path, below).to == @position(files) }
    } by {
      last_children_end_together(@layout(files), @path, below)
    }

    level = try fork
    @switch_to(level, @path[level].child + 1, _ => false)
    prove every files: Files {
      if @fits(files) {
        span_at(@layout(files), @path, below).from == @position(files)
      }
    } by {
      first_children_start_together(@layout(files), @path, below)
    }
  }

  prove every files: Files {
    if (old self).fits(files) and reads_match(files) {
      @fits(files) and @position(files) == (old self).position(files)
    }
  }

  @at += 1
  @leaf.record(@at - 1)
}

fn Step.has_more(self) -> Bool { @child + 1 < @branch.children.size }

// Returns one of the tree's entries that's in the gap, if there is any. It comes from the highest
// block at hand that has some, so it's about the middle one if the cursor is at the gap's edge.
pub fn Cursor.find_in(edit self, gap: Gap) -> Entry? {
  claim if succeeds and result is some(entry) { gap.has(entry) }
  claim every files: Files { @records(files) == (old self).records(files) }
  claim every files: Files {
    if succeeds and (old self).fits(files) and reads_match(files) {
      @fits(files) and match result {
        some(entry) => mentions(@records(files), entry)
        none => not Tree.by_place.sorts(@records(files)) or gap.misses(@records(files))
      }
    }
  }

  for step in @path {
    if gap.middle_of(step.branch.firsts) is some(entry) { return entry }
  }

  if gap.middle_of(@leaf.entries) is some(entry) { return entry }
  @seek(entry => gap.starts_after(entry))
  first = try @next()
  if gap.has(first.entry) { first.entry } else { none }
}

fn Cursor.switch_to(edit self, level: Size, child: Size, is_passed: fn(Entry) -> Bool) {
  @path.truncate(level + 1)
  @path[level].child = child
  @descend(is_passed)
}

// Reads the blocks from the end of the path down to a leaf, and stops at that leaf's start.
fn Cursor.descend(edit self, is_passed: fn(Entry) -> Bool) {
  claim identical(@run, old @run) and @tree == old @tree
  claim if succeeds {
    (old @path).is_prefix_of(@path)
      and follows(@path, old @path.size, @path.size, is_passed)
      and @at == 0
  }

  claim every files: Files {
    if succeeds
        and @run.is_whole(files)
        and is_path(@layout(files), old @path)
        and reads_match(files) {
      @fits(files)
    }
  }

  :stored(file, summary) = @run else panic("a run in memory has no blocks to read")
  stored = summary.stored(@tree) else panic("a tree that was left out has no blocks to read")
  while @path.size < stored.height {
    invariant (old @path).is_prefix_of(@path)
      and follows(@path, old @path.size, @path.size, is_passed)
    invariant every files: Files {
      if @run.is_whole(files) and is_path(@layout(files), old @path) and reads_match(files) {
        is_path(@layout(files), @path)
      }
    }

    branch = runs.read_block<Branch>(file, summary.generation, @block_below(stored.root))
    child = branch.child_for(is_passed)
    @path.push(Step { branch, child })
  }

  @leaf = Frozen.of(runs.read_block<Leaf>(file, summary.generation, @block_below(stored.root)))
  @at = 0
}

fn Cursor.block_below(self, root: Extent) -> Extent {
  if @path.last() is some(step) { step.branch.children[step.child] } else { root }
}
