// Laws about several calls. This file is only here for its proofs, and nothing imports it.
import ./address_space { AddressSpace }
import ./history { Changes, Collision, Write }

// What a parent can do between collecting one child and another.
internal type Act = store(Int, List<u8>) | start | collect(Size, Changes) | discard(Size)

// Two uncollected children that changed a byte to different values always collide, whether or not
// the first is merged, and whatever their parent does before it collects the second.
internal fn collect_two(
  edit parent: AddressSpace,
  first: Size,
  take first_space: AddressSpace,
  meanwhile: [Act],
  second: Size,
  take second_space: AddressSpace,
) -> List<Collision> {
  require first != second
  require parent.history.is_uncollected(first) and parent.history.is_uncollected(second)
  claim every address: Size {
    if first_space.changed_byte(address) is some(one)
        and second_space.changed_byte(address) is some(other)
        and one != other {
      result.any(collision => collision.rival == first)
    }
  }

  spec returned = first_space
  _ = parent.collect(first, first_space.into_changes())
  for act in meanwhile {
    invariant parent.history.uncollected.has(second)
    invariant every address: Size {
      if returned.changed_byte(address) is some(value) {
        parent.history.missed(second, Write { author: first, address, value })
      }
    }

    match act {
      :store(address, bytes) => parent.store_bytes(address, bytes) catch _ {}
      :start => _ = parent.fork()
      :collect(other, changes) => if other != second { _ = parent.collect(other, copy changes) }
      :discard(other) => if other != second { parent.discard(other) }
    }
  }

  parent.collect(second, second_space.into_changes())
}
