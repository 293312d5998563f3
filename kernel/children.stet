// Which of a parent's children it has yet to collect.

// Children are numbered from 1 to `last`. Those before `oldest` have all been collected.
internal type Children {
  internal readonly last: Size = 0,
  internal readonly oldest: Size = 1,
  internal readonly uncollected: Set<Size> = Set(),
}
  claim every child in @uncollected { @oldest <= child <= @last }
  claim @oldest == @last + 1 or @uncollected.has(@oldest)

internal fn Children.new() -> Children { Children {} }

// Returns the new child's number.
internal fn Children.add(edit self) -> Size {
  claim result == @last == old @last + 1 and @oldest == old @oldest
  claim every child: Size {
    @uncollected.has(child) == (child == result or (old @uncollected).has(child))
  }

  @last += 1
  @uncollected.add(@last)
  @last
}

internal fn Children.remove(edit self, child: Size) {
  claim @last == old @last and @oldest >= old @oldest
  claim every other: Size {
    @uncollected.has(other) == (other != child and (old @uncollected).has(other))
  }

  _ = @uncollected.swap_remove(child)
  while @oldest <= @last and not @uncollected.has(@oldest) { @oldest += 1 }
}

internal fn Children.is_uncollected(self, child: Int) -> Bool {
  Size.of(child) is some(number) and @uncollected.has(number)
}

internal fn Children.oldest_uncollected(self) -> Size? {
  claim if result is some(oldest) {
    @uncollected.has(oldest) and every child in @uncollected { oldest <= child }
  } else {
    @uncollected.is_empty()
  }

  if @uncollected.is_empty() { none } else { @oldest }
}
