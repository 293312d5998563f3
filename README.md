# repeatable

A kernel for parallel work that has to give the same bytes every time it's run. Each process works on
a private snapshot of memory, and changes meet only when a parent collects a child. So preemption
and core count can't change the answer, and a race is reported as a conflict, the same one on every
run.

Add it with `stet add DIR scope/repeatable`, where DIR is this folder. This program starts three
children, each of which squares one number.

```stet
import scope/repeatable { Call, Memory, Process, Program, Schedule, run }

type Squares = parent(Int) | child(Int)

Squares is Program {
  fn step(edit self, edit process: Process) -> Call<Squares> {
    match self {
      :parent(calls) => {
        self = :parent(calls + 1)
        match calls {
          0..=2 => :start(:child(8 * calls))  // These become children 1, 2 and 3.
          3..=5 => :collect(calls - 2)
          else => :return_to_parent
        }
      }
      :child(address) => {
        value = process.load_float(address)
        process.store_float(address, value * value)
        process.print("process {process.id} squared {value}")
        :return_to_parent
      }
    }
  }
}

fn main() {
  var inputs = Memory.new(24)
  inputs.store_floats(0, [1.5, 2.0, 3.0])
  first = run(Squares.parent(0), inputs)
  again = run(Squares.parent(0), inputs, Schedule { cores: 2, quantum: 1, order: :shuffled(7) })
  Console.print("{first.output}{first.memory.load_floats(0, 3)}")
  Console.print("same bytes: {first.memory == again.memory and first.output == again.output}")
}
```
```text
process 1.1 squared 1.5
process 1.2 squared 2
process 1.3 squared 3
[2.25, 4, 9]
same bytes: true
```

demo/main.stet is a larger one, a Monte Carlo forecast of inflation. Build it with
`stet build demo/main.stet -o tmp/demo`, and run `tmp/demo`.

## Processes
A `Program` is a value of your own type with a `step` function. A step loads and stores bytes, Ints
and floats, prints, and ends with `:keep_running` or one of the kernel's three calls. The process can
be preempted after any step.

| Call | What it does |
|-|-|
| `:start(program)` | Starts a child on a snapshot of this process's memory. Children are numbered from 1, so process 1.4's second is 1.4.2. |
| `:collect(number)` | Waits for that child, adds its output to this process's, and merges the bytes that it changed. |
| `:return_to_parent` | Ends the process, which has to have collected all its children. |

A `Schedule` sets the number of simulated `cores`, the `quantum` of steps in a turn, and the `order`,
which is `:newest_first`, `:oldest_first` or `:shuffled(seed)`. The simulated cores run on the
machine's real ones.

## Conflicts and other faults
A child conflicts if it changed a byte to one value, and its parent or a sibling that was alive at
the same time changed it to another. None of its changes are merged, and the `Fault` names it and
every rival:

    conflict at byte 8008: process 1.1 wrote 166 and process 1.2 wrote 49

A process also faults if it uses a bad address, collects a child that it doesn't have, returns
without collecting one, or fails with `GaveUp { reason }`. A fault ends the parent that collects it
too, and so on up, until `run` fails with `Stopped { fault, memory, output }`. To carry on instead,
give your Program a `recover(edit self, fault: Fault) -> Bool` that returns true.

**Merging goes by bytes, so give each child its own numbers to write.** If two change different
bytes of one number, that's no conflict, and the result is a mix of the two.

## Costs
A snapshot takes constant time. A process copies a page of 4 KiB when it first writes to it, and only
those pages are compared. A parent keeps each changed page for as long as a child that hasn't seen it
is uncollected. Changes and output are passed up once for each generation.

bench/main.stet gave these times, on a Xeon.

| Work | 1 core | 4 cores |
|-|-:|-:|
| 64 children that only compute | 4.4 s | 1.1 s |
| 64 children rewrite 256 MiB 4 times, by `load_floats` and `store_floats` | 0.8 s | 0.4 s |
| The same, by `load_float` and `store_float` | 2.4 s | 0.9 s |
| 100,000 children store a number each | 0.4 s | 0.2 s |
| 16,384 children write all over a memory of 1 TiB | 0.04 s | 0.04 s |
| A binary tree of 524,287 processes | 0.8 s | 0.7 s |

## What's proved, and what's tested
Proved:
- A merge that finds a conflict changes nothing. Just before it, the parent's own latest writes are
  filed away for comparison, and it's only tested that this keeps their bytes.
- If the parent's record of changes has one that a child didn't see, and the two changed a byte to
  different values, the merge is refused and lists that change's author. It's only tested that every
  change gets into the record and stays as long as it's needed, and that the `Fault` gives each
  author's process number.
- Comparing two changes to a page finds the first byte that they changed to different values, and
  finds nothing if there is none.
- Applying a change to a page writes every byte that changed, and no other. Choosing the pages, and
  taking over a whole one that nobody else changed, are only tested.

The compiler refuses a step that uses a clock, a file or any other port.

Only tested:
- That memory, output and faults are the same under every schedule. Random families of processes are
  compared with a plain kernel that has no pages and no scheduler (tests/), and larger ones are run
  on real threads (test/).
- That a child with no rival is merged, and not refused.
- That snapshots are private, that numbers and output follow the family tree, and that only touched
  pages are compared.

Addresses and children's numbers are checked at run time.
