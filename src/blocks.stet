// The blocks of a run's trees. Leaves hold the records, with their running signed counts, and
// branches say which block to read next.
import bytes { Bytes }
import ./entries { Entry, Kind, Record, Tree, signed_count }

// Where a block's frame is in its file, and its payload's checksum. So the log vouches for a run's
// roots and each branch for its children, and a good block from some other run is refused. The
// first release didn't save `checksum`.
pub data Extent { offset: Size, size: Size, checksum: u32? = none }

// `firsts` has the first entry below each child.
pub data Branch { firsts: List<Entry> = [], children: List<Extent> = [] }
  where firsts.size == children.size

pub Branch is Bytes { is_saved = true }

pub fn Branch.add(edit self, take first: Entry, child: Extent) {
  @firsts.push(first)
  @children.push(child)
}

// Returns the child that has the last entry that `is_passed` accepts, or the first if there's none.
pub fn Branch.child_for(self, is_passed: fn(Entry) -> Bool) -> Size {
  claim @firsts.size == 0 or @leads_to(result, is_passed)

  max(@firsts.partition_point(is_passed) - 1, 0)
}

pub spec fn Branch.leads_to(self, child: Int, is_passed: fn(Entry) -> Bool) -> Bool {
  0 <= child < @firsts.size
    and if is_passed(@firsts[child]) {
      child + 1 == @firsts.size or not is_passed(@firsts[child + 1])
    } else {
      child == 0
    }
}

// `counts[i]` is the additions less the cancellations that the whole tree has before `entries[i]`,
// and the last count is the one after the leaf. So an entry is an addition if the count rises.
pub type Leaf { pub readonly entries: List<Entry>, pub readonly counts: List<Int> }
  claim @counts.size == @entries.size + 1

pub Leaf is Bytes { is_saved = true }

// Makes a leaf that follows records whose signed count is `count_before`.
pub fn Leaf.of(take records: List<Record>, count_before: Int = 0) -> Leaf {
  claim result.entries.size == (old records).size
  claim every i in 0..=(old records).size {
    result.counts[i] == count_before + (old records)[..i].sum(record => record.kind.sign)
  }

  claim every i in 0..(old records).size { result.record(i) == (old records)[i] }

  var entries = List<Entry>(), counts: List<Int> = [count_before], count = count_before
  for record in take records {
    count += record.kind.sign
    counts.push(count)
    entries.push(take record.entry)
  }

  Leaf { entries, counts }
}

pub fn Leaf.record(self, at: Int) -> Record {
  require 0 <= at < @entries.size

  Record { kind: @kind(at), entry: @entries[at] }
}

pub fn Leaf.kind(self, at: Int) -> Kind {
  require 0 <= at < @entries.size

  if @counts[at + 1] > @counts[at] { :addition } else { :cancellation }
}

pub spec fn Leaf.records(self) -> [Record] { range_list(0, @entries.size).map(at => @record(at)) }

// Whether this leaf has the records of a tree from `from` to `to`, with the tree's running counts.
pub spec fn Leaf.is_part_of(self, records: [Record], from: Int, to: Int) -> Bool {
  0 <= from <= to <= records.size
    and @entries.size == to - from
    and (every i in 0..@entries.size { @entries[i] == records[from + i].entry })
    and every i in 0..=@entries.size { @counts[i] == signed_count(records[..from + i]) }
}

// Makes a tree of one leaf, from records that are in any order. Those of one entry stay in the
// order that they were made in, which a lookup relies on.
pub fn Leaf.sorted(take records: List<Record>, tree: Tree) -> Leaf {
  claim is_permutation(result.records(), records)
  claim tree.sorts(result.records())
  claim result.is_part_of(result.records(), 0, result.entries.size)

  records.sort_with((a, b) => tree.is_before(a.entry, b.entry))
  spec in_order = records
  leaf = Leaf.of(records)
  prove leaf.records() == in_order
  leaf
}
