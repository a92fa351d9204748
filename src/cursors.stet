// Searches and reads one of a run's trees.
import ./blocks { Branch, Extent, Leaf }
import ./entries { Entry, Gap, Order, Record }
import ./runs { Run }

// A position between two records. It keeps the blocks on the way from the root to that position,
// and nothing else is cached: searches come in order or close in on a point, so they share those.
pub type Cursor { run: read Run, order: Order, path: List<Step>, leaf: Frozen<Leaf>, at: Size }

// A branch on the path, and which of its children the path goes on to.
type Step { branch: Branch, child: Size }

// Returns a cursor that's before the first record.
pub fn Cursor.new(run: read Run, order: Order) -> Cursor {
  match run {
    :in_memory(by_place, by_player) => {
      leaf = if order is :by_place { by_place } else { by_player }
      Cursor { run, order, path: [], leaf, at: 0 }
    }
    :stored(_, _) => {
      var cursor = Cursor { run, order, path: [], leaf: Frozen.of(Leaf.of([])), at: 0 }
      cursor.descend(_ => false)
      cursor
    }
  }
}

// Moves to just after the entries that `is_passed` accepts, which must come before all the others.
pub fn Cursor.seek(edit self, is_passed: fn(Entry) -> Bool) {
  for level in 0..@path.size {
    child = @path[level].branch.child_for(is_passed)
    if child != @path[level].child {
      @turn_to(level, child, is_passed)
      break
    }
  }

  @at = @leaf.entries.partition_point(is_passed)
}

// Returns the additions less the cancellations that are before the cursor.
pub fn Cursor.count_before(self) -> Int { @leaf.counts[@at] }

// Returns the entry that's before the cursor.
pub fn Cursor.last_passed(self) -> read Entry? { @leaf.entries.get(@at - 1) }

// Returns the record that's after the cursor, and moves past it.
pub fn Cursor.next(edit self) -> Record? {
  if @at == @leaf.entries.size {
    level = try @path.find_last_where(step => step.child + 1 < step.branch.children.size)
    @turn_to(level, @path[level].child + 1, _ => false)
  }

  @at += 1
  @leaf.record(@at - 1)
}

// Returns one of the tree's entries that's in the gap, if there is any. It comes from the highest
// block at hand that has some, so it's about the middle one if the cursor is at the gap's edge.
pub fn Cursor.find_in(edit self, gap: Gap) -> Entry? {
  for step in @path {
    if gap.middle_of(step.branch.firsts) is some(entry) { return entry }
  }

  if gap.middle_of(@leaf.entries) is some(entry) { return entry }
  @seek(entry => gap.starts_after(entry))
  first = try @next()
  if gap.has(first.entry) { first.entry } else { none }
}

fn Cursor.turn_to(edit self, level: Size, child: Size, is_passed: fn(Entry) -> Bool) {
  @path.truncate(level + 1)
  @path[level].child = child
  @descend(is_passed)
}

// Reads the blocks from the end of the path down to a leaf, and stops at that leaf's start.
fn Cursor.descend(edit self, is_passed: fn(Entry) -> Bool) {
  :stored(file, summary) = @run else panic("a run in memory has no blocks to read")
  tree = summary.tree(@order)
  while @path.size < tree.height {
    branch = runs.read_block<Branch>(file, summary.generation, @block_below(tree.root))
    child = branch.child_for(is_passed)
    @path.push(Step { branch, child })
  }

  @leaf = Frozen.of(runs.read_block<Leaf>(file, summary.generation, @block_below(tree.root)))
  @at = 0
}

fn Cursor.block_below(self, root: Extent) -> Extent {
  if @path.last() is some(step) { step.branch.children[step.child] } else { root }
}
