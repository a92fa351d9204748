// The proofs about ranks, pages and merges take it as given that a run's blocks are the ones that
// src/layouts.stet describes. This tries those very conditions on what `write` saves.
import system { FakeDisk }

with Fs, Disk, FileInfo, FileControl = FakeDisk.new()

// A tree's blocks as they read back, and the positions of the records that are below each.
data Blocks {
  branches: List<(Extent, Branch)> = [],
  leaves: List<(Extent, Leaf)> = [],
  spans: Map<Extent, (Size, Size)> = Map(),
  record_count: Size = 0,
}

fn Blocks.read_below(edit self, file: io.File, block: Extent, height: Size) {
  from = @record_count
  if height == 0 {
    leaf = read_block<Leaf>(file, 1, block)
    @record_count += leaf.entries.size
    @leaves.push((block, leaf))
  } else {
    branch = read_block<Branch>(file, 1, block)
    for child in branch.children { @read_below(file, child, height - 1) }
    @branches.push((block, branch))
  }

  @spans[block] = (from, @record_count)
}

// Fails the test unless these are the blocks of a tree that has these records.
fn check_layout(blocks: Blocks, root: Extent, records: [Record]) {
  spec layout = Layout { records, spans: SpecMap.of(blocks.spans) }
  tested claim layout.has_root(root)
  tested claim every (at, leaf) in blocks.leaves { layout.has_leaf(leaf, layout.span(at)) }
  tested claim every (at, branch) in blocks.branches { layout.has_branch(branch, layout.span(at)) }
}

test "a run is written as the proofs expect, however full its blocks are" {
  records = List.filled_by(each(0..70), turn => Record {
    kind: if turn % 3 == 0 { :cancellation } else { :addition },
    entry: Entry { player: "p{turn * 7 % 20}", score: turn % 5, turn },
  })

  in_order = Tree.all.map(tree => {
    var sorted = copy records
    sorted.sort_with((a, b) => tree.is_before(a.entry, b.entry))
    sorted
  })

  summary = write(
    io.Folder.open_to_edit("."),
    1,
    each(2, 3, 4),
    (tree, add) => for record in in_order[Int(tree)] { add(record) },
  )
  file = io.open("run-000001")
  for tree in Tree.all {
    var blocks = Blocks {}
    some(stored) = summary.stored(tree) else {
      expect records.is_empty() and tree is :held | :banned
      continue
    }

    blocks.read_below(file, stored.root, stored.height)
    check_layout(blocks, stored.root, in_order[Int(tree)])
  }
}
