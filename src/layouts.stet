// What the proofs take a run's file to hold. Nothing here is built into the program.
//
// A proof can't know what's in a file. So a claim about a run is made for `every files: Files`, on
// the condition that the blocks which were read are the ones that `files` describes.
import ./blocks { Branch, Extent, Leaf }
import ./entries { Record, Tree }

// The positions of the records that are below a block, which end just before `to`.
pub spec data Span { from: Int, to: Int }

// One tree of a run: its records in order, and which of them are below each block.
pub spec data Layout {
  records: List<Record> = [],
  spans: SpecMap<Extent, (Size, Size)> = SpecMap(),
}

// The trees of the runs, by their generations.
pub spec data Files { trees: SpecMap<(Int, Tree), Layout> }

pub spec fn Files.layout(self, generation: Int, tree: Tree) -> Layout {
  @trees.get((generation, tree)) else Layout {}
}

pub spec fn Layout.span(self, block: Extent) -> Span {
  (from, to) = @spans.get(block) else (0, 0)
  Span { from, to }
}

pub spec fn Layout.whole(self) -> Span { Span { from: 0, to: @records.size } }

pub spec fn Layout.has_root(self, block: Extent) -> Bool {
  @spans.has(block) and @span(block) == @whole()
}

pub spec fn Layout.has_leaf(self, leaf: Leaf, span: Span) -> Bool {
  leaf.is_part_of(@records, span.from, span.to)
}

// The children share out the branch's records, and it knows the first entry of each.
pub spec fn Layout.has_branch(self, branch: Branch, span: Span) -> Bool {
  opaque

  children = branch.children
  children.size > 0
    and @span(children[0]).from == span.from
    and @span(children[children.size - 1]).to == span.to
    and (every i in 1..children.size { @span(children[i - 1]).to == @span(children[i]).from })
    and every i in 0..children.size {
      below = @span(children[i])
      0 <= below.from < below.to <= @records.size and branch.firsts[i] == @records[below.from].entry
    }
}
