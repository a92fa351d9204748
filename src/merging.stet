// Reads several runs as one, in which an addition and its cancellation meet and disappear.
import ./cursors { Cursor }
import ./entries { Entry, Order, Record }
import ./runs { Run }

// `sources` has the runs that aren't used up, sorted by their next records, with the first last.
pub type Merge { order: Order, sources: List<Source> }

type Source { head: Record, rest: Cursor }

pub type Step = survivor(Record) | canceled_pair

// Starts the merge after the entries that `is_passed` accepts.
pub fn Merge.after(runs: [Run], order: Order, is_passed: fn(Entry) -> Bool) -> Merge {
  var merge = Merge { order, sources: [] }
  for run in runs {
    var rest = Cursor.new(run, order)
    rest.seek(is_passed)
    head = rest.next() else continue
    merge.sources.push(Source { head, rest })
    merge.sort_last_source()
  }

  merge
}

pub fn Merge.step(edit self) -> Step? {
  record = try @next_record()
  if @sources.last() is some(source) and record.cancels(source.head) {
    _ = @next_record()
    return :canceled_pair
  }

  :survivor(record)
}

fn Merge.next_record(edit self) -> Record? {
  edit source = @sources.last() else return none
  following = source.rest.next() else return @sources.pop()?.head
  record = replace(edit source.head, following)
  @sort_last_source()
  record
}

fn Merge.sort_last_source(edit self) {
  for at in reverse 1..@sources.size {
    if not @order.is_before(@sources[at - 1].head.entry, @sources[at].head.entry) { return }
    @sources.swap(at - 1, at)
  }
}

// Gives each record that doesn't cancel out, in order. A cancellation survives if its addition is
// in some other run. So if these are all of a board's runs, the survivors are its live entries.
pub fn each_survivor<E>(runs: [Run], order: Order, visit: fn(take Record) fails E) {
  var merge = Merge.after(runs, order, _ => false)
  while merge.step() is some(step) {
    if take step is :survivor(record) { visit(record) }
  }
}

// Returns how many of the oldest runs a flush leaves alone. It merges the rest with its records.
pub fn runs_to_keep(sizes: [Size], flushed: Size) -> Size {
  claim result <= sizes.size

  // The newest run that stays is over twice as large as the one that's written. That keeps the
  // number of runs, and so the cost of a rank, logarithmic.
  claim result == 0 or sizes[result - 1] > 2 * (flushed + sizes[result..].sum())

  // And no run is rewritten for the sake of far fewer records.
  claim every i in result..sizes.size { sizes[i] <= 2 * (flushed + sizes[i + 1..].sum()) }

  var kept = sizes.size, merged = Int(flushed)
  while kept > 0 and sizes[kept - 1] <= 2 * merged {
    kept -= 1
    merged += sizes[kept]
  }

  kept
}
