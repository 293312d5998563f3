// A child loads and stores through its Process, and has to see and leave just what the same calls
// do on a Memory.
import codec
import /repeatable { BadAddress, Call, Memory, Process, Program, run }

const memory_size = 3 * 4096 + 5

// An address close to where two pages meet, or to either end of the memory.
data Spot { page_index: Int where 0 <= it <= 3, offset: Int where -9 <= it <= 9 }

type Kind = byte | int | float | bytes | floats

// Stores a value of this kind, or `count` of them, and then loads from one byte further on.
data Access { kind: Kind, spot: Spot, value: Int, count: Int where 0 <= it <= 1500 }

fn Access.address(self) -> Int { @spot.page_index * 4096 + @spot.offset }

fn Access.floats(self) -> List<F64> { List.filled_by(@count, i => F64(@value) / F64(i + 3)) }

fn Access.bytes(self) -> List<u8> { List.filled_by(8 * @count, i => u8.wrap(@value +% i)) }

fn Access.through_memory(self, edit memory: Memory) -> Text {
  at = @address()
  match @kind {
    :byte => {
      memory.store_byte(at, u8.wrap(@value))
      "{memory.load_byte(at + 1)}"
    }
    :int => {
      memory.store_int(at, @value)
      "{memory.load_int(at + 1)}"
    }
    :float => {
      memory.store_float(at, F64(@value))
      "{memory.load_float(at + 1)}"
    }
    :bytes => {
      memory.store_bytes(at, @bytes())
      codec.hex(memory.load_bytes(at + 1, 8 * @count))
    }
    :floats => {
      memory.store_floats(at, @floats())
      "{memory.load_floats(at + 1, @count)}"
    }
  }
}

fn Access.through_process(self, edit process: Process) -> Text {
  at = @address()
  match @kind {
    :byte => {
      process.store_byte(at, u8.wrap(@value))
      "{process.load_byte(at + 1)}"
    }
    :int => {
      process.store_int(at, @value)
      "{process.load_int(at + 1)}"
    }
    :float => {
      process.store_float(at, F64(@value))
      "{process.load_float(at + 1)}"
    }
    :bytes => {
      process.store_bytes(at, @bytes())
      codec.hex(process.load_bytes(at + 1, 8 * @count))
    }
    :floats => {
      process.store_floats(at, @floats())
      "{process.load_floats(at + 1, @count)}"
    }
  }
}

type Family = starting(List<Access>) | collecting | returning | child(List<Access>)

Family is Program {
  fn step(edit self, edit process: Process) -> Call<Family> {
    match replace(edit self, :returning) {
      :starting(accesses) => {
        self = :collecting
        return :start(:child(accesses))
      }
      :collecting => return :collect(1)
      :returning => {}
      :child(accesses) => for access in accesses {
        process.print(access.through_process(edit process) catch BadAddress(bad) { "{bad}" })
      }
    }

    :return_to_parent
  }
}

fn check(accesses: [Access]) {
  var expected = Memory.new(memory_size), output = ""
  expected.store_bytes(0, List.filled_by(memory_size, i => u8(i % 251)))
  outcome = run(Family.starting(accesses), copy expected)
  for access in accesses {
    output.add("{access.through_memory(edit expected) catch BadAddress(bad) { "{bad}" }}\n")
  }

  expect outcome.output == output and outcome.memory == expected
}

test "a child's loads and stores are a Memory's" (accesses: List<Access>) { check(accesses) }

test "a child's loads and stores are a Memory's, even across several pages or off the end" {
  spot = Spot { page_index: each(0..=3), offset: each(-1, 0, 4) }
  check([Access { kind: each(Kind.all), spot, value: -0x0102_0304_0506_0708, count: 1100 }])
}
