import ./page { zeros }

// These are on both sides of the edges of lines, and there are few, so that writes often meet.
const offsets = [0, 1, 31, 32, 63, 64, 2047, 2048, 4032, 4095]

pub data Write { spot: Int where 0 <= it < 10, value: u8 where it <= 2 }

pub fn written(base: Page, writes: [Write]) -> Page {
  var page = base
  for write in writes { page[offsets[write.spot]] = write.value }
  page
}

pub fn change_of(before: Page, after: Page) -> PageChange? {
  latest = Written { page: Frozen.of(after) }
  PageChange.between(if before == zeros { none } else { Frozen.of(before) }, latest, Edges {})
}

test "a change to any one byte is noticed, clashes there and is applied" {
  for at in 0..page_size by 7 {
    var one = zeros, two = zeros, merged = zeros
    one[at] = 1
    two[at] = 128
    first = change_of(zeros, one) else panic("no change at {at}")
    second = change_of(zeros, two) else panic("no change at {at}")
    expect first.first_clash(second) == at and first.first_clash(first) is none
    first.apply_to(edit merged)
    expect merged == one
  }
}

test "applying a change agrees with a loop over the bytes" (
  base: [Write],
  mine: [Write],
  theirs: [Write],
) {
  before = written(zeros, base)
  after = written(before, mine)
  var merged = written(before, theirs), expected = written(before, theirs)
  for at in 0..page_size {
    if after[at] != before[at] { expected[at] = after[at] }
  }

  change = change_of(before, after)
  expect (change is none) == (before == after)
  if change is some(found) { found.apply_to(edit merged) }
  expect merged == expected
}

test "the first clash is the one that a loop over the bytes finds" (
  base: [Write],
  between: [Write],
  mine: [Write],
  theirs: [Write],
) {
  my_before = written(zeros, base)
  their_before = written(my_before, between)
  my_after = written(my_before, mine)
  their_after = written(their_before, theirs)
  my_change = change_of(my_before, my_after) else return
  their_change = change_of(their_before, their_after) else return
  expected = offsets.first_where(at => {
    my_after[at] != my_before[at]
      and their_after[at] != their_before[at]
      and my_after[at] != their_after[at]
  })

  expect my_change.first_clash(their_change) == expected
}
