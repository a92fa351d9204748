// Why a cursor's path leads to the right records.
part of cursors

spec fn Cursor.layout(self, files: Files) -> Layout { @run.layout(files, @tree) }

// The records that are below the block which the first `level` steps lead to.
spec fn span_at(layout: Layout, path: [Step], level: Int) -> Span {
  if path.get(level - 1) is some(step) and step.branch.children.get(step.child) is some(block) {
    layout.span(block)
  } else {
    layout.whole()
  }
}

spec fn is_path(layout: Layout, path: [Step]) -> Bool {
  every level, step in path {
    step.child < step.branch.children.size
      and layout.has_branch(step.branch, span_at(layout, path, level))
  }
}

// Whether these steps of a path go where a search for the end of the passed entries would.
spec fn follows(path: [Step], from: Int, to: Int, is_passed: fn(Entry) -> Bool) -> Bool {
  every level, step in path {
    if from <= level < to and step.branch.firsts.size > 0 {
      step.branch.leads_to(step.child, is_passed)
    }
  }
}

proof fn search_stays_on_course(
  layout: Layout,
  path: [Step],
  level: Int,
  is_passed: fn(Entry) -> Bool,
) {
  require 0 <= level <= path.size
  require is_path(layout, path),
    follows(path, 0, path.size, is_passed),
    comes_first(layout.records, is_passed)
  decreases level
  claim every i, record in layout.records {
    if is_passed(record.entry) {
      i < span_at(layout, path, level).to
    } else {
      i >= span_at(layout, path, level).from
    }
  }

  claim span_at(layout, path, level).from == 0
    or (layout.records.get(span_at(layout, path, level).from) is some(first)
      and is_passed(first.entry))

  if level > 0 { search_stays_on_course(layout, path, level - 1, is_passed) }
}

proof fn search_ends_at_the_split(
  layout: Layout,
  path: [Step],
  leaf: Leaf,
  at: Int,
  is_passed: fn(Entry) -> Bool,
) {
  require is_path(layout, path), follows(path, 0, path.size, is_passed)
  require layout.has_leaf(leaf, span_at(layout, path, path.size))
  require 0 <= at <= leaf.entries.size
  require at == 0 or is_passed(leaf.entries[at - 1])
  require at == leaf.entries.size or not is_passed(leaf.entries[at])
  claim splits_at(layout.records, span_at(layout, path, path.size).from + at, is_passed)
  claim if comes_first(layout.records, is_passed) and at == 0 {
    span_at(layout, path, path.size).from == 0
  }

  if comes_first(layout.records, is_passed) {
    search_stays_on_course(layout, path, path.size, is_passed)
  }
}

proof fn last_children_end_together(layout: Layout, path: [Step], level: Int) {
  require 0 <= level <= path.size, is_path(layout, path)
  require every i in level..path.size { not path[i].has_more() }
  decreases path.size - level
  claim span_at(layout, path, level).to == span_at(layout, path, path.size).to

  if level < path.size { last_children_end_together(layout, path, level + 1) }
}

proof fn first_children_start_together(layout: Layout, path: [Step], level: Int) {
  require 0 <= level <= path.size, is_path(layout, path)
  require every i in level..path.size { path[i].child == 0 }
  decreases path.size - level
  claim span_at(layout, path, level).from == span_at(layout, path, path.size).from

  if level < path.size { first_children_start_together(layout, path, level + 1) }
}

// Why one running count can stand for all the records that a search has passed.
proof fn running_count_is_exact(records: [Record], at: Int, is_passed: fn(Entry) -> Bool) {
  require 0 <= at <= records.size
  require every i, record in records { is_passed(record.entry) == (i < at) }
  claim signed_count(records[..at]) == signed_count_where(records, is_passed)
}
