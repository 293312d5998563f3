// A process's number is its place in the family tree. The first process is 1, its children are 1.1,
// 1.2 and so on in the order that it started them, and theirs are 1.1.1 and so on.

// The ancestors are shared, so a number takes the same room at any depth.
pub type Pid { lineage: Frozen<Lineage> }

type Lineage { number: Size, parent: Frozen<Lineage>? }

// This loops, since comparing the parts would recurse once for each generation.
pub Pid is Equal {
  fn equals(self, other: Pid) -> Bool { @path() == other.path() }
}

pub Pid is Shown {
  fn text(self) -> Text { @path().map(number => "{number}").join(".") }
}

internal spec fn Pid.is_child_of(self, parent: Pid) -> Bool {
  identical(@lineage.parent, some(parent.lineage))
}

// Whether this is the parent's child with that number.
internal spec fn Pid.is_child(self, parent: Pid, number: Size) -> Bool {
  @is_child_of(parent) and @lineage.number == number
}

internal fn Pid.first() -> Pid {
  Pid { lineage: Frozen.of(Lineage { number: 1, parent: none }) }
}

internal fn Pid.child(self, number: Size) -> Pid {
  claim result.is_child(self, number) and result.number() == number

  Pid { lineage: Frozen.of(Lineage { number, parent: @lineage }) }
}

// Which of its parent's children this is. For 1.4.2, that's 2.
pub fn Pid.number(self) -> Size { @lineage.number }

// For 1.4.2, this is [1, 4, 2].
pub fn Pid.path(self) -> List<Size> {
  var path = List<Size>(), at: read Lineage = @lineage.value
  loop {
    path.push(at.number)
    parent = at.parent else break
    at = parent.value
  }

  path.reverse()
  path
}
