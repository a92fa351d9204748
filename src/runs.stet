// A run is an immutable set of records, held in the four trees that `Tree` names.
//
// Its file is just the trees' blocks, each in a frame, with children before their parents. The
// roots are found through its Summary, which the log keeps.
import bytes { Bytes }
import io
import ./blocks { Branch, Extent, Leaf }
import ./drafts
import ./entries { Changes, Entry, Record, Tree }
import ./frames { Address, Damaged }
import ./layouts { Files, Layout }

// The most records in a leaf, and the most children of a branch.
pub type BlockSize = Int where it >= 2

// Where a tree is in its run's file. `height` is the number of branches on the way to a leaf.
pub data StoredTree { root: Extent, height: Size }

// `record_count` counts a listed entry's record once. A tree that's only for bans is left out if
// it would be empty.
pub data Summary {
  generation: Int,
  record_count: Size,
  by_place: StoredTree,
  by_player: StoredTree,
  held: StoredTree? = none,
  banned: StoredTree? = none,
}

// In memory, each tree is one leaf.
pub type Run = stored(io.File, Summary) | in_memory(Leaves)

pub data Leaves {
  by_place: Frozen<Leaf>,
  by_player: Frozen<Leaf>,
  held: Frozen<Leaf>,
  banned: Frozen<Leaf>,
}

const file_prefix = "run-"

pub fn file_name(generation: Int) -> Text { "{file_prefix}{generation.zero_pad(6)}" }

// Returns none unless this is a run's name.
pub fn generation_of(name: Str) -> Int? {
  generation = try (try name.strip_prefix(file_prefix)).to_int()
  if name == file_name(generation) { generation } else { none }
}

pub fn Run.open(folder: io.Folder, summary: Summary) -> Run {
  :stored(folder.open(file_name(summary.generation)), summary)
}

// Sorts records that haven't been flushed, so that they can be read like any other run.
pub fn Run.of(take changes: Changes) -> Run {
  claim every files: Files { result.is_whole(files) }
  claim every files: Files {
    every tree: Tree {
      is_permutation(result.records(files, tree), changes.records(tree))
    }
  }

  Changes { listed, held, banned, .. } = take changes
  :in_memory(Leaves {
    by_place: Frozen.of(Leaf.sorted(listed, :by_place)),
    by_player: Frozen.of(Leaf.sorted(listed, :by_player)),
    held: Frozen.of(Leaf.sorted(held, :held)),
    banned: Frozen.of(Leaf.sorted(banned, :banned)),
  })
}

pub fn Summary.stored(self, tree: Tree) -> StoredTree? {
  match tree {
    :by_place => @by_place
    :by_player => @by_player
    :held => @held
    :banned => @banned
  }
}

pub fn Leaves.leaf(self, tree: Tree) -> Frozen<Leaf> {
  match tree {
    :by_place => @by_place
    :by_player => @by_player
    :held => @held
    :banned => @banned
  }
}

pub spec fn Run.records(self, files: Files, tree: Tree) -> [Record] { @layout(files, tree).records }

pub spec fn Run.layout(self, files: Files, tree: Tree) -> Layout {
  match self {
    :stored(_, summary) => {
      if summary.stored(tree) is none { Layout {} } else { files.layout(summary.generation, tree) }
    }
    :in_memory(leaves) => Layout { records: leaves.leaf(tree).records() }
  }
}

// Whether each of the run's trees is sorted, and has all of its records below its root.
pub spec fn Run.is_whole(self, files: Files) -> Bool {
  every tree: Tree {
    layout = @layout(files, tree)
    tree.sorts(layout.records) and match self {
      :stored(_, summary) =>
        not (summary.stored(tree) is some(stored) and not layout.has_root(stored.root))
      :in_memory(leaves) => layout.has_leaf(leaves.leaf(tree), layout.whole())
    }
  }
}

pub spec fn are_whole(runs: [Run], files: Files) -> Bool {
  every run in runs { run.is_whole(files) }
}

pub spec fn all_records(runs: [Run], files: Files, tree: Tree) -> [Record] {
  runs.flat_map(run => run.records(files, tree))
}

// Whether every block that has been read is the one that `files` describes.
pub spec fn reads_match(files: Files) -> Bool {
  every tree: Tree {
    (every read_block<Branch>(_, generation, block) returned branch {
      layout = files.layout(generation, tree)
      if layout.spans.has(block) { layout.has_branch(branch, layout.span(block)) }
    })
      and every read_block<Leaf>(_, generation, block) returned leaf {
        layout = files.layout(generation, tree)
        if layout.spans.has(block) { layout.has_leaf(leaf, layout.span(block)) }
      }
  }
}

pub fn read_block<T: Bytes<bytes.Anywhere> + Owned>(
  file: io.File,
  generation: Int,
  extent: Extent,
) -> T {
  frame = file.read_exact(extent.offset, extent.size)
    else fail Damaged { file: file.name, problem: "it's cut short" }
  payload = payload_of(frame, generation, extent) else fail Damaged {
    file: file.name,
    problem: "the block at {extent.offset} fails its checksum",
  }

  bytes.try_decode<T>(payload)
    else fail Damaged { file: file.name, problem: "the block at {extent.offset} can't be read" }
}

// Returns none unless the frame is intact, and is the one that `extent` refers to.
fn payload_of(frame: [u8], generation: Int, extent: Extent) -> [u8]? {
  if extent.checksum is not none and extent.checksum != frames.payload_checksum(frame) {
    return none
  }

  frames.unseal(frame, Address { generation, offset: extent.offset })
}

// Writes a run's file, which is durable when this returns. `each_record` is called once for each
// tree, and has to give its records, sorted as it sorts them. They're never all in memory.
pub fn write<E>(
  folder: io.Folder,
  generation: Int,
  block_size: BlockSize,
  each_record: fn(Tree, fn(take Record) fails io.Error) fails E | io.Error,
) -> Summary {
  claim if succeeds { drafts.save_with returned _ }

  var trees = List<StoredTree?>(), offset: Size = 0, record_count: Size = 0
  drafts.save_with(
    folder,
    file_name(generation),
    output => for tree in Tree.all {
      var writer = TreeWriter { generation, block_size, offset }
      each_record(tree, (take record) => writer.add(record, output))
      is_left_out = writer.record_count == 0 and tree is :held | :banned
      trees.push(if is_left_out { none } else { writer.finish(output) })
      offset = writer.offset
      if tree is not :by_place { record_count += writer.record_count }
    },
  )

  [some(by_place), some(by_player), held, banned] = trees else panic("there's one for each tree")
  Summary { generation, record_count, by_place, by_player, held, banned }
}

// Builds a tree from the bottom up. It holds one unfinished block at each level: `records` for the
// leaf, and `branches` from the lowest to the highest. A full one waits until more comes.
type TreeWriter {
  generation: Int,
  block_size: BlockSize,
  offset: Size,
  record_count: Size = 0,
  signed_count: Int = 0,
  records: List<Record> = [],
  branches: List<Branch> = [],
}

fn TreeWriter.add(edit self, take record: Record, output: fn([u8]) fails io.Error) {
  if @records.size == @block_size { @close_leaf(output) }
  @records.push(record)
  @record_count += 1
}

fn TreeWriter.finish(edit self, output: fn([u8]) fails io.Error) -> StoredTree {
  if @branches.is_empty() {
    return StoredTree { root: @write_block(Leaf.of(@records), output), height: 0 }
  }

  @close_leaf(output)
  var level = 0
  while level < @branches.size - 1 {  // Closing a branch can add a level.
    @close_branch(level, output)
    level += 1
  }

  StoredTree { root: @write_block(@branches[level], output), height: @branches.size }
}

fn TreeWriter.close_leaf(edit self, output: fn([u8]) fails io.Error) {
  leaf = Leaf.of(replace(edit @records, []), @signed_count)
  @signed_count = leaf.counts[leaf.entries.size]
  extent = @write_block(leaf, output)
  @link(0, leaf.entries[0], extent, output)
}

fn TreeWriter.close_branch(edit self, level: Size, output: fn([u8]) fails io.Error) {
  branch = replace(edit @branches[level], Branch {})
  extent = @write_block(branch, output)
  @link(level + 1, branch.firsts[0], extent, output)
}

// Adds a block that has been written to the unfinished branch at this level.
fn TreeWriter.link(
  edit self,
  level: Size,
  first: Entry,
  child: Extent,
  output: fn([u8]) fails io.Error,
) {
  if level == @branches.size { @branches.push(Branch {}) }
  if @branches[level].children.size == @block_size { @close_branch(level, output) }
  @branches[level].add(first, child)
}

fn TreeWriter.write_block<T: Bytes<bytes.Anywhere>>(
  edit self,
  block: T,
  output: fn([u8]) fails io.Error,
) -> Extent {
  frame = frames.seal(bytes.encode(block), Address { generation: @generation, offset: @offset })
  output(frame)
  extent = Extent { offset: @offset, size: frame.size, checksum: frames.payload_checksum(frame) }
  @offset += frame.size
  extent
}
