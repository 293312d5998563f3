# repeatable

A kernel for parallel work that has to give the same bytes every time it's run. Each process works on
a private snapshot of memory, and changes meet only when a parent collects a child. So preemption
and core count can't change the answer, and a race is reported as a conflict, the same one on every
run.

Add it with `stet add DIR scope/repeatable`, where DIR is this folder. This program starts three
children, each of which squares one number.

```stet
import scope/repeatable { Call, Memory, Process, Program, Schedule, run }

type Squares = parent(Int) | child(Int)

Squares is Program {
  fn step(edit self, edit process: Process) -> Call<Squares> {
    match self {
      :parent(calls) => {
        self = :parent(calls + 1)
        match calls {
          0..=2 => :start(:child(8 * calls))  // These become children 1, 2 and 3.
          3..=5 => :collect(calls - 2)
          else => :return_to_parent
        }
      }
      :child(address) => {
        value = process.load_float(address)
        process.store_float(address, value * value)
        process.print("process {process.id} squared {value}")
        :return_to_parent
      }
    }
  }
}

fn main() {
  var inputs = Memory.new(24)
  inputs.store_floats(0, [1.5, 2.0, 3.0])
  first = run(Squares.parent(0), inputs)
  again = run(Squares.parent(0), inputs, Schedule { cores: 2, quantum: 1, order: :shuffled(7) })
  Console.print("{first.output}{first.memory.load_floats(0, 3)}")
  Console.print("same bytes: {first.memory == again.memory and first.output == again.output}")
}
```
```text
process 1.1 squared 1.5
process 1.2 squared 2
process 1.3 squared 3
[2.25, 4, 9]
same bytes: true
```

demo/main.stet is a larger one, a Monte Carlo forecast of inflation. Build it with
`stet build demo/main.stet -o tmp/demo`, and run `tmp/demo`.

## Processes
A `Program` is a value of your own type with a `step` function. A step loads and stores bytes, Ints
and floats, prints, and ends with `:keep_running` or one of the kernel's three calls. The process can
be preempted after any step.

| Call | What it does |
|-|-|
| `:start(program)` | Starts a child on a snapshot of this process's memory. Children are numbered from 1, so process 1.4's second is 1.4.2. |
| `:collect(number)` | Waits for that child, adds its output to this process's, and merges the bytes that it changed. |
| `:return_to_parent` | Ends the process, which has to have collected all its children. |

A `Schedule` sets the number of simulated `cores`, the `quantum` of steps in a turn, and the `order`,
which is `:newest_first`, `:oldest_first` or `:shuffled(seed)`. The simulated cores run on the
machine's real ones.

**Compare two runs by their `memory` and `output`, and not as whole Outcomes.** An `Outcome` also has
`turns`, the one part of a result that depends on the schedule, and `==` compares that too.

## Conflicts and other faults
A child conflicts if it changed a byte to one value, and its parent or a sibling that was alive at
the same time changed it to another. None of its changes are merged, and the `Fault` names it and
every rival:

    conflict at byte 8008: process 1.1 wrote 166 and process 1.2 wrote 49

A process also faults if it uses a bad address, collects a child that it doesn't have, returns
without collecting one, or fails with `GaveUp { reason }`. A fault ends the parent that collects it
too, and so on up, until `run` fails with `Stopped { fault, memory, output }`. To carry on instead,
give your Program a `recover(edit self, fault: Fault) -> Bool` that returns true.

A panic in a step isn't a fault. It ends the whole program, and if several processes would panic, the
schedule decides which does.

**A number competes as a whole.** A number is the 8 bytes of one Int or float that a process stored,
at any address, and `store_floats` stores one for each float. If any of its bytes ends up different,
all 8 count as changed, so two children that store 1 and 256 over 0 conflict. A merge passes on the
numbers that changed, and they're still whole when they meet the grandparent's other children. Each
is judged by itself, even if it overlaps another, and one that ends up as it was competes with nobody.

Other bytes count one at a time, so don't store a number by `store_bytes`. How the inputs were stored
doesn't matter.

## Costs
A snapshot takes constant time. A process copies a page of 4 KiB when it first writes to it, and only
those pages are compared. A parent keeps each changed page at least as long as a child that hasn't
seen it is uncollected, and drops them all once it has collected every child. Changes and output are
passed up once for each generation.

Noting where numbers are takes almost no room while a page's lie end to end and are stored in rising
order. Otherwise the page needs a bitmap of 520 bytes, and work that does nothing but store such
numbers takes up to twice as long.

bench/main.stet gave these times, on a Xeon. Each is the median of 7 runs.

| Work | 1 core | 4 cores |
|-|-:|-:|
| 64 children that only compute | 2.1 s | 0.6 s |
| 64 children rewrite 256 MiB 4 times, by `load_floats` and `store_floats` | 0.9 s | 0.4 s |
| The same, by `load_float` and `store_float` | 1.6 s | 0.7 s |
| 100,000 children store a number each | 0.2 s | 0.2 s |
| The same, where each inherits 256 MiB of written pages | 0.3 s | 0.3 s |
| 100,000 children overwrite a byte that an older, uncollected one hasn't seen | 0.5 s | 0.5 s |
| 16,384 children write all over a memory of 1 TiB | 0.03 s | 0.03 s |
| 100,000 children are each passed a number at the end of 64 PiB | 0.7 s | 0.8 s |
| A binary tree of 524,287 processes | 0.5 s | 0.5 s |

Collecting a child looks at each earlier change that it clashes with. So if a parent rewrites a byte
before each of n starts, every child conflicts with it there, and it recovers each time, the cost is
quadratic: 5 to 6 s for n = 20,000. It's also quadratic if n children all differ at one byte, since
each conflict names all the earlier ones: 0.6 s for n = 4,000.

## What's proved, and what's tested
The proofs know nothing of a Program but its trait, and are about calls that return. They don't rule
out a panic or a hang. The laws about several calls are in kernel/proved.stet.

**The same result under every schedule.** These parts are proved:
- A process that's preempted after every step ends up just as one that has a single long turn.
- However late its children end, and in whatever order, a process goes through the same states and
  starts the same children as one whose children's results were all there from the beginning.
- Under any schedule, a process takes a step only when it isn't waiting or ended, and what it
  collects is the result of the very child that it named. Naming one that it doesn't have is a fault,
  and so is returning with one uncollected.

That these add up to the same memory, output and fault for a whole family is only tested, as is that
every process that can go on gets a turn. Random families are compared with a plain kernel that has
no pages and no scheduler (tests/), and larger ones are run on real threads (test/). The compiler
refuses a step that uses a clock, a file or any other port, and test/misuse.sh checks that it does.

**What counts as changed.** Proved:
- A byte counts exactly when it differs from what was there, or is part of a stored number that
  differs in any byte. That's so for a child at its return, and for a parent at each start or collect.
- Each Int or float that's stored in a `Memory` is noted as a number, and nothing else is.
- A process never forgets a number, and a merge adds just those that the child changed. So one that
  was stored at any depth is whole in each process that merges it.

It's only tested that the way in which the inputs were stored doesn't matter.

**Conflicts.** Proved:
- If two uncollected children changed a byte or a number to different values, and both returned,
  collecting the second is refused and lists the first. That holds whether or not the first was
  merged, and whatever their parent stores, starts or collects in between. A child that faulted
  competes with nobody.
- If a parent starts two children that only store, and collects them in order, they can conflict with
  each other only at a byte that the stores of both cover. In other families that's only tested.
- A child that returned is refused exactly when it changed a byte to one value, and missed a change
  of that byte to another. It misses the changes of each sibling that returned and is collected
  after it starts, and its parent's, as they stand at each later start or collect. A child with no
  rival is merged.
- The `Fault` has the process numbers of the child and of every rival.

It's only tested that each rival is listed once and in order, and what the message says.

**Faults.** Proved:
- A step that fails ends its process, with that very failure as its fault. A process that ended with
  a fault reports it, and offers no changes.
- Collecting a child that faulted or conflicts gives that fault to the parent's `recover`, whatever
  its kind. The parent goes on if the answer is true, and otherwise ends with the same fault.

**Memory.** Proved:
- Collecting a child that conflicts or faulted leaves every byte of its parent as it was.
- Collecting any other brings in each byte that counts as changed, and changes no other byte.
- A child starts with exactly its parent's bytes, and a store never reaches a page that's shared.
- A store to a `Memory` changes only its own bytes. It fails, and changes nothing, exactly when some
  of those are outside the memory. Bytes and Ints load as they were stored, and a float loads from
  the bits that it was stored as.
- Two memories are `==` exactly when their sizes and pages are the same.

It's only tested that `store_floats` and `load_floats` agree with one float at a time, and that a
`Process` passes each load and store on to its memory.

**Only touched pages are compared.** Proved: a page counts as touched only if the process stored to it
or merged a change to it. When a child returns, the number of pages that are compared with its
snapshot is at most the number that it touched up to its last start or collect, plus those that it
has written since. A start or a collect likewise compares only as many of the parent's pages as it
has written since the one before. That counts the calls of the one function that finds a page's
changes, and leaves out the 64 bytes on each side that are compared if a number crosses the page's
edge. It's only tested that the rest of a start or a collect doesn't grow with the memory, or with
the number of siblings that agree.

**Process numbers and output.** Proved: a start gives the child its parent's number followed by the
next in order, and a collect adds all of the child's output after its parent's. Printing, and how a
process's number is spelled, are only tested.

Children's numbers are checked at run time, as addresses are.
