import ./numbers { starts_of }

test "numbers are little-endian, and may cross from one page to the next" {
  var memory = Memory.new(2 * page_size)
  address = page_size - each(0..10)
  memory.store_int(address, -2)
  expect memory.load_bytes(address - 1, 10) == [0, 254, 255, 255, 255, 255, 255, 255, 255, 0]
  expect memory.load_int(address) == -2
  memory.store_float(address, 1.5)
  expect memory.load_float(address) == 1.5
}

test "a run of floats is stored and loaded as each would be alone" {
  address = each(0, 3, page_size - 8, page_size - 1)
  floats = List.filled_by(each(0, 1, 512, 1100), i => F64(i) / 7.0 - 3.0)
  var together = Memory.new(4 * page_size), alone = Memory.new(4 * page_size)
  together.store_floats(address, floats)
  for i, value in floats { alone.store_float(address + 8 * i, value) }
  expect together == alone
  expect alone.load_floats(address, floats.size) == floats
}

test "a run of floats that doesn't fit is refused whole" {
  var memory = Memory.new(23)
  expect memory.store_floats(0, [1.0, 2.0, 3.0]) fails BadAddress { address: 0, size: 24 }
  expect memory.load_floats(0, 1 << 56) fails BadAddress { address: 0, size: 0x800_0000_0000_0000 }
  expect memory == Memory.new(23)
}

test "an access that is partly outside the memory is refused whole" {
  var memory = Memory.new(10)
  address = each(-1, 3, 10, Int.max_value(), Int.min_value())
  expect memory.store_int(address, -1) fails BadAddress { address, size: 8 }
  expect memory.load_float(address) fails BadAddress { address, size: 8 }
  expect memory.store_bytes(9, [1, 1]) fails BadAddress { address: 9, size: 2 }
  expect memory.load_byte(10) fails BadAddress { address: 10, size: 1 }
  expect memory.load_bytes(0, 10) == [0; 10]
}

test "an empty memory allows only an empty access" {
  var memory = Memory.new(0)
  expect memory.load_bytes(0, 0).is_empty()
  expect memory.store_byte(0, 1) fails BadAddress { .. }
}

test "pages all over a terabyte are kept apart, in a memory and its snapshot" {
  var memory = Memory.new(1 << 40)
  addresses =
    List.filled_by(28, bit => page_size << bit) + List.filled_by(200, n => n * page_size + 8)
  for address in addresses { memory.store_int(address, address) }
  snapshot = memory.snapshot()
  for address in addresses { memory.store_int(address, -memory.load_int(address)) }
  later = memory.snapshot()
  expect addresses.all(address => snapshot.load_int(address) == address)
  expect addresses.all(address => later.load_int(address) == -address)
  expect later.load_byte((1 << 40) - 1) == 0
}

test "the largest memory keeps apart the pages on each side of every power of two" {
  blank = Memory.new(1 << 56)
  addresses =
    List.filled_by(44, bit => page_size << bit).flat_map(edge => [edge - 8, edge]) + [(1 << 56) - 8]
  var memory = Memory.new(1 << 56)
  for address in addresses { memory.store_int(address, address) }
  written = memory.snapshot()
  expect addresses.all(address => written.load_int(address) == address)
  for address in addresses {
    expect memory != blank
    memory.store_int(address, 0)
    _ = memory.snapshot()
  }

  expect memory == blank and written != blank
}

test "memories are equal exactly when their bytes are" {
  blank = Memory.new(1 << 30)
  address = each(0, 70 * page_size + 1, (1 << 30) - 1)
  var memory = Memory.new(1 << 30)
  memory.store_byte(address, 1)
  if each(false, true) { _ = memory.snapshot() }
  expect memory != blank and blank != memory
  memory.store_byte(address, 0)
  expect memory == blank and blank == memory
  expect Memory.new(1) != Memory.new(2)
}

const model_size = 3 * page_size + 5

// An address close to where two pages meet.
data Spot { page_index: Int where 1 <= it <= 3, offset: Int where -9 <= it <= 4 }

fn Spot.address(self) -> Int { @page_index * page_size + @offset }

type Count = Int where 0 <= it <= 5000
type Step = fill(Spot, u8, Count) | byte(Spot, u8) | snapshot | switch(u8)

test "snapshots behave like whole copies of a list of bytes" (steps: List<Step>) {
  var memories: List<Memory> = [Memory.new(model_size)]
  var models: List<List<u8>> = [List.filled(model_size, 0)], current = 0
  for step in steps {
    match step {
      :fill(spot, first, count) => {
        address = spot.address()
        bytes = List.filled_by(min(count, model_size - address), i => u8.wrap(first + i))
        memories[current].store_bytes(address, bytes)
        models[current][address..address + bytes.size].copy_from(bytes)
      }
      :byte(spot, value) => {
        expect memories[current].load_byte(spot.address()) == models[current][spot.address()]
        memories[current].store_byte(spot.address(), value)
        models[current][spot.address()] = value
      }
      :snapshot => {
        snapshot = memories[current].snapshot()
        memories.push(snapshot)
        models.push(models[current])
      }
      :switch(pick) => current = pick % models.size
    }
  }

  expect memories.map(memory => memory.load_bytes(0, model_size)) == models
}

test "every NaN is stored as the same bytes" {
  nan = F64.from_bits(each(0x7ff8_0000_0000_0001, 0xfff8_0000_0000_0000, 0x7ff0_0000_0000_0001))
  var memory = Memory.new(16)
  memory.store_float(0, nan)
  memory.store_floats(8, [nan])
  expect memory.load_int(0) == 0x7ff8_0000_0000_0000 and memory.load_int(8) == memory.load_int(0)
}

// If each write copied anything in proportion to the memory, this would pass the tests' time limit
// many times over.
test "a write after a snapshot is quick at either end of a huge memory" {
  var memory = Memory.new(1 << each(44, 56))
  address = each(0, memory.size - 8)
  for round in 1..=20_000 {
    earlier = memory.snapshot()
    memory.store_int(address, round)
    _ = memory.snapshot()
    expect earlier.load_int(address) == round - 1
  }
}

test "each number that's stored is noted in the pages that it lies on, until the next snapshot" {
  var memory = Memory.new(2 * page_size)
  memory.store_int(100, 1)
  _ = memory.snapshot()
  memory.store_int(3, 0)
  memory.store_float(5, 0.0)
  memory.store_floats(page_size - 12, [1.0, 2.0, 3.0])
  memory.store_byte(20, 1)
  memory.store_bytes(24, [1; 8])
  expect memory.store_floats(2 * page_size - 12, [1.0, 2.0]) fails BadAddress { .. }
  written = memory.take_private_pages()
  expect starts_of(written[0].numbers) == [3, 5, page_size - 12, page_size - 4]
  expect starts_of(written[1].numbers) == [-4, 4]
}
