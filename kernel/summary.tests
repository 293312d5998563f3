import ./page { zeros }
import ./page_change { Write, change_of, written }

test "a summary clashes with a change exactly when one of its own does" (
  base: [Write],
  mine: [Write],
  others: [List<Write>],
) {
  before = written(zeros, base)
  change = change_of(before, written(before, mine)) else return
  changes = others.filter_map(writes => change_of(before, written(before, writes)))
  var summary = Summary.new()
  for other in changes { summary.add(other) }
  expect summary.clashes_with(change) == changes.any(other => change.first_clash(other) is not none)
}
