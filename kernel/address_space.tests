import ./page { page_size }

fn new_parent() -> AddressSpace { AddressSpace.new(Memory.new(1 << 30)) }

// Starts a child that stores these bytes, and returns its changes.
fn AddressSpace.start(edit self, writes: [(Int, u8)]) -> Changes {
  (_, space) = @fork()
  var child = space
  for (address, value) in writes { child.store_byte(address, value) }
  child.into_changes()
}

test "neighboring bytes from two children and the parent all arrive" {
  var parent = new_parent()
  first = parent.start([(10, 1), (page_size, 4)])
  second = parent.start([(11, 2), (page_size, 4)])
  parent.store_byte(12, 3)
  expect parent.collect(2, second).is_empty() and parent.collect(1, first).is_empty()
  expect parent.memory.load_bytes(9, 5) == [0, 1, 2, 3, 0]
  expect parent.memory.load_byte(page_size) == 4
}

test "a collision on one page keeps out the changes to all of them" {
  var parent = new_parent()
  first = parent.start([(page_size + 5, 1)])
  second = parent.start([(0, 9), (page_size + 5, 2), (page_size + 6, 9), (2 * page_size, 9)])
  expect parent.collect(1, first).is_empty()
  parent.store_byte(1, 7)
  before = copy parent.memory
  expect parent.collect(2, second)
    == [Collision { rival: 1, address: page_size + 5, value: 2, rival_value: 1 }]
  expect parent.memory == before
}

test "two children collide whatever the parent writes between collecting them" {
  var parent = new_parent()
  first = parent.start([(0, 1)])
  second = parent.start([(0, 2)])
  expect parent.collect(1, first).is_empty()
  parent.store_byte(0, each(0, 1, 2, 3))
  expect parent.collect(2, second).has(Collision { rival: 1, address: 0, value: 2, rival_value: 1 })
}

test "of three children that differ, every pair is named" {
  var parent = new_parent()
  first = parent.start([(0, 1)])
  second = parent.start([(0, 2)])
  third = parent.start([(0, 3)])
  expect parent.collect(1, first).is_empty()
  expect parent.collect(2, second).map(collision => collision.rival) == [1]
  expect parent.collect(3, third).map(collision => collision.rival) == [1, 2]
}

test "the parent's own write competes with a child's" {
  var parent = new_parent()
  child = parent.start([(0, 1)])
  parent.store_byte(0, 2)
  expect parent.collect(1, child)
    == [Collision { rival: the_parent, address: 0, value: 1, rival_value: 2 }]
}

test "a child may overwrite what it saw, even while an older sibling is uncollected" {
  var parent = new_parent()
  _ = parent.start([])
  second = parent.start([(0, 1)])
  expect parent.collect(2, second).is_empty()
  third = parent.start([(0, 2)])
  expect parent.collect(3, third).is_empty() and parent.memory.load_byte(0) == 2
}

test "only the pages that changed are handed over, including those from a grandchild" {
  var root = new_parent()
  for page_index in 0..100 { root.store_byte(page_index * page_size, 1) }
  (_, space) = root.fork()
  var child = space
  child.store_byte(0, 1)
  child.store_byte(page_size, 2)
  grandchild = child.start([(50 * page_size, 2)])
  expect child.collect(1, grandchild).is_empty()
  expect child.touched.size == 2
  expect child.into_changes().keys().sorted() == [1, 50]
}

// Comparing an inherited page finds nothing, so no result would show that it had been done. Here
// the child's record of its snapshot is blanked, and then each page that's compared does show.
test "the pages that a child only inherited or read are never compared" {
  var root = new_parent()
  for page_index in 0..100 { root.store_byte(page_index * page_size, 1) }
  (_, space) = root.fork()
  var child = space
  child.store_byte(page_size, 2)
  grandchild = child.start([(50 * page_size, 2)])
  expect child.collect(1, grandchild).is_empty()
  child.store_byte(70 * page_size, child.memory.load_byte(80 * page_size))
  child.origin = Memory.new(child.memory.size).shared
  expect child.into_changes().keys().sorted() == [1, 50, 70]
}
