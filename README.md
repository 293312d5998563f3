# repeatable

A kernel for parallel work that has to give the same bytes every time it's run. Each process works on
a private snapshot of memory, and changes meet only when a parent collects a child. So preemption
and core count can't change the answer, and a race is reported as a conflict, the same one on every
run.

Add it with `stet add DIR scope/repeatable`, where DIR is this folder. This program starts three
children, each of which squares one number.

```stet
import scope/repeatable { Call, Memory, Process, Program, Schedule, run }

type Squares = parent(Int) | child(Int)

Squares is Program {
  fn step(edit self, edit process: Process) -> Call<Squares> {
    match self {
      :parent(calls) => {
        self = :parent(calls + 1)
        match calls {
          0..=2 => :start(:child(8 * calls))  // These become children 1, 2 and 3.
          3..=5 => :collect(calls - 2)
          else => :return_to_parent
        }
      }
      :child(address) => {
        value = process.load_float(address)
        process.store_float(address, value * value)
        process.print("process {process.id} squared {value}")
        :return_to_parent
      }
    }
  }
}

fn main() {
  var inputs = Memory.new(24)
  inputs.store_floats(0, [1.5, 2.0, 3.0])
  first = run(Squares.parent(0), inputs)
  again = run(Squares.parent(0), inputs, Schedule { cores: 2, quantum: 1, order: :shuffled(7) })
  Console.print("{first.output}{first.memory.load_floats(0, 3)}")
  Console.print("same bytes: {first.memory == again.memory and first.output == again.output}")
}
```
```text
process 1.1 squared 1.5
process 1.2 squared 2
process 1.3 squared 3
[2.25, 4, 9]
same bytes: true
```

demo/main.stet is a larger one, a Monte Carlo forecast of inflation. Build it with
`stet build demo/main.stet -o tmp/demo`, and run `tmp/demo`.

## Processes
A `Program` is a value of your own type with a `step` function. A step loads and stores bytes, Ints
and floats, adds to and reads totals, prints, and ends with `:keep_running` or one of the kernel's
three calls. The process can be preempted after any step.

| Call | What it does |
|-|-|
| `:start(program)` | Starts a child on a snapshot of this process's memory and totals. Children are numbered from 1, so process 1.4's second is 1.4.2. |
| `:collect(number)` | Waits for that child, adds its output to this process's, and merges the bytes that it changed and the values that it added to totals. |
| `:return_to_parent` | Ends the process, which has to have collected all its children. |

A `Schedule` sets the number of simulated `cores`, the `quantum` of steps in a turn, and the `order`,
which is `:newest_first`, `:oldest_first` or `:shuffled(seed)`. The simulated cores run on the
machine's real ones.

**Compare two runs by their `memory`, `totals` and `output`, and not as whole Outcomes.** An `Outcome`
also has `turns`, the one part of a result that depends on the schedule, and `==` compares that too.

## Totals
A counter in memory can't be shared: two children that each add 1 leave 1. Use a named total, which
is kept apart from the memory, never conflicts, and reads the same however the work is split.

```stet
import scope/repeatable { Call, Declarations, Memory, Process, Program, run }

type Paths = parent(Int) | path(Int)

Paths is Program {
  fn step(edit self, edit process: Process) -> Call<Paths> {
    match self {
      :parent(calls) => {
        self = :parent(calls + 1)
        match calls {
          0..=2 => :start(:path(calls))
          3..=5 => :collect(calls - 2)
          else => :return_to_parent
        }
      }
      :path(number) => {
        process.add_to_total("rate", 2.5 + F64(number), tag: number)
        :return_to_parent
      }
    }
  }
}

fn main() {
  var totals = Declarations.new()
  totals.add("rate", edges: [3.0])
  rate = run(Paths.parent(0), Memory.new(0), totals: totals).totals.read("rate")
  Console.print("{rate.bands[1]} of {rate.count} paths are at 3% or more")
  if rate.highest is some(top) { Console.print("the highest is path {top.tag}, at {top.value}%") }
}
```
```text
2 of 3 paths are at 3% or more
the highest is path 2, at 4.5%
```

Totals start empty in each run. Edges are optional, and have to be finite and strictly rising.
`Declarations.add` fails with a `BadDeclaration` that names the total if they aren't, or if the name
is taken. A tag is 0 if it's left out, and minus zero is taken as zero.

`process.read_total(name)` in a step, or `totals.read(name)` after a run, gives a `Reading`.

| Field | What it has |
|-|-|
| `count` | The number of values. |
| `sum`, `mean` | The exact result, rounded once to the nearest float, with ties to even, and never minus zero. A sum that's too large reads as an infinity, and later values can bring it back. |
| `lowest`, `highest` | The `value` and its `tag`. Of equal values, the smallest tag wins. |
| `bands` | The count in each band. There's one more band than edges, and a value on an edge is in the band above it. |

An empty total has a sum of 0, and no mean, lowest or highest.

A child sees the totals as its parent saw them at its start, with what it has added or merged since.
Merging it brings in just those later values. A child that faulted or conflicts brings in nothing,
even from its own children. Adding a NaN or an infinity, or using a name that wasn't declared, fails
with a `BadTotal` and changes no total.

An `Outcome` and a `Stopped` both have process 1's `totals`. Two `Totals` are `==` when they have the
same names and edges, and every reading is the same.

## Conflicts and other faults
A child conflicts if it changed a byte to one value, and its parent or a sibling that was alive at
the same time changed it to another. None of its changes are merged, and the `Fault` names it and
every rival:

    conflict at byte 8008: process 1.1 wrote 166 and process 1.2 wrote 49

A refused child still competes, so a later sibling can be refused too, for a value that was never
merged. A conflict between cousins is found where their branches meet, so it names those two ancestors
and a byte, and not the processes or the numbers that were stored.

A process also faults if it uses a bad address, fails with a `BadTotal`, collects a child that it
doesn't have, returns without collecting one, or fails with `GaveUp { reason }`. A fault ends the
parent that collects it too, and so on up, until `run` fails with
`Stopped { fault, memory, totals, output, steps, earlier_fault }`. To carry on instead, give your
Program a `recover(edit self, fault: Fault) -> Bool` that returns true.

A panic in a step isn't a fault. It ends the whole program, and if several processes would panic, the
schedule decides which does.

**A number competes as a whole.** A number is the 8 bytes of one Int or float that a process stored,
at any address, and `store_floats` stores one for each float. If any of its bytes ends up different,
all 8 count as changed, so two children that store 1 and 256 over 0 conflict. A merge passes on the
numbers that changed, and they're still whole when they meet the grandparent's other children. Each
is judged by itself, even if it overlaps another, and one that ends up as it was competes with nobody.

Other bytes count one at a time, so don't store a number by `store_bytes`. How the inputs were stored
doesn't matter.

**Some races give a wrong number and no conflict.** Starting from 0, two children that store 1 and 256
by `store_bytes` leave 257, two that each add 1 leave 1, and if one stores 0 and the other 5, it's 5.

## A limit on steps
A process that cycles for ever hangs the run, unless you give it a limit, as in
`run(first, inputs, step_limit: 1_000_000)`. A run that needs more steps than that fails with a
`Stopped` whose problem is `:out_of_steps(limit)`, and nobody is asked to recover:

    process 1.37 was refused a step, as the run had reached its limit of 1000000

The limit is an Int of 1 or more, for the whole run. Every step of every process counts as one, even
if it fails, or its process faults, conflicts or is left behind. Waiting, merging and recovering
aren't steps. A run that fits, even exactly, ends as it would with no limit. To help you choose one,
an `Outcome` and a `Stopped` both have the run's `steps`. For a run that ran out, that's the limit.

**A step can't be interrupted, so one that never ends still hangs the run.** Take a step for each
iteration, and don't loop inside one until it converges.

A run that runs out has the same faults, memory, totals and output under every schedule. For that,
steps count in one fixed order: as if a child ran only while its parent waited to collect it. So if
you collect 100 scenarios in order and the 37th cycles, you get the results of the first 36. Children
that were left behind count after process 1 has ended, in the order in which they were left. If they
use up the limit, that's the run's `fault`, however process 1 ended. If it had ended with a fault, the
`Stopped` has that one as its `earlier_fault`, which is none in any other result. Its text gives both:

    process 1.2 was refused a step, as the run had reached its limit of 1000; process 1 had already ended with this fault: process 1.1 gave up: bad data

Children still run side by side. So before a run that doesn't fit stops, it may do several times its
limit's worth of work, and throw away what doesn't count. A step among those can still panic or hang,
so the schedule can decide whether you get a `Stopped` or a crash that loses every result.

A child that's refused a step is never collected, so what it printed isn't in the output.

## Costs
A snapshot takes constant time. A process copies a page of 4 KiB when it first writes to it, and only
those pages are compared. A parent keeps each changed page only while a child that hasn't seen it is
uncollected. So keeping 512 children going at a time takes about as much memory as batches of 512 do,
but one child that stays uncollected holds on to every change since its start. Changes and output are
passed up once for each generation, so a deep chain in which each prints a line is quadratic: 20 s for
100,000 generations.

Loads and stores take about as long however far apart a table's rows are. But a page that the process
only reads is found in a tree, so a load from one takes about twice as long beyond the first 16 MiB,
and four times as long near the end of 64 PiB.

Noting where numbers are takes almost no room while a page's lie end to end and are stored in rising
order. Otherwise the page needs a bitmap of 520 bytes, and work that does nothing but store such
numbers takes up to twice as long.

A total keeps an exact sum of at most about 270 bytes, its count, its lowest and highest, and a count
for each band that isn't empty. A start shares all the totals in constant time. A collect looks only
at the totals and bands that the child added to or merged, and finds each in logarithmic time. A
reading lists every band, so it takes longer with more edges.

A run that fits in its limit takes about as long as with none, and its children run side by side. A
deep family that does nothing but start children and leave them behind takes about 1.5 times as long.

A runaway that starts and collects helpers needs no more memory for a larger limit, at any depth, once
every step that counts before its own has been taken. Two costs remain, and each can grow with the
limit:
- A process that runs ahead of that order keeps about 50 bytes for each process that it or its
  descendants collect, until the order gets to it. That's so of a second runaway, after the first.
  It's also so of one that keeps an earlier scenario, or its own parent, from getting a turn, as it
  can on one core with the newest first.
- Each child that's left behind has a record of about 500 bytes until its steps count, which is after
  process 1 has ended. So a runaway that leaves one behind in each iteration still grows.

bench/main.stet gave these times, on a Xeon. Each is the median of 7 runs.

| Work | 1 core | 4 cores |
|-|-:|-:|
| 64 children that only compute | 2.1 s | 0.6 s |
| The same, in 100,000 steps each, with no limit or one that just fits | 2.5 s | 0.5 s |
| 64 children rewrite 256 MiB 4 times, by `load_floats` and `store_floats` | 0.9 s | 0.4 s |
| The same, by `load_float` and `store_float` | 1.6 s | 0.7 s |
| 100,000 children store a number each | 0.2 s | 0.2 s |
| The same, where each inherits 256 MiB of written pages | 0.3 s | 0.3 s |
| 100,000 children overwrite a byte that an older, uncollected one hasn't seen | 0.5 s | 0.5 s |
| 16,384 children write all over a memory of 1 TiB | 0.03 s | 0.03 s |
| 100,000 children are each passed a number at the end of 64 PiB | 0.7 s | 0.8 s |
| A binary tree of 524,287 processes | 0.5 s | 0.5 s |
| 64 children each add 0.1 to a total 100,000 times | 0.9 s | 0.6 s |
| Process 1 adds to 100,000 totals, and 100,000 children each add to one | 0.5 s | 0.6 s |
| 100,000 children, and their parent before each start, add to a total with 100,000 edges | 0.6 s | 0.7 s |

Collecting a child looks at each earlier change that it clashes with. So if a parent rewrites a byte
before each of n starts, every child conflicts with it there, and it recovers each time, the cost is
quadratic: 5 to 6 s for n = 20,000. It's also quadratic if n children all differ at one byte, since
each conflict names all the earlier ones: 0.6 s for n = 4,000. So if every child stores to one scratch
address and the parent recovers, 50,000 of them take over 3 minutes.

## What's proved, and what's tested
The proofs hold for any Program, but don't rule out a panic or a hang. They're about one process at a
time, and its meetings with its children. **Nothing is proved of what `run` returns:** it's only tested
that it has process 1's memory, totals and output, and fails when process 1 faults. The laws about
several calls are in kernel/proved.stet.

**The same result under every schedule.** These parts are proved:
- A process that's preempted after every step ends up just as one that has a single long turn.
- However late its children end, and in whatever order, a process goes through the same states and
  starts the same children as one whose children's results were all there from the beginning.
- Under any schedule, a process takes a step only when it isn't waiting or ended, and what it
  collects is the result of the very child that it named. Naming one that it doesn't have is a fault,
  and so is returning with one uncollected.

That these add up to the same memory, totals, output and fault for a whole family is only tested, as
is that every process that can go on gets a turn. Random families are compared with a plain kernel
that has no pages and no scheduler (tests/), and larger ones are run on real threads (test/). The
compiler refuses a step that uses a clock, a file or any other port, and test/misuse.sh checks that it
does.

**What counts as changed.** Proved:
- When a child returns, a byte counts exactly when it differs from the child's snapshot, or is part of
  a number that the child stored or merged, and that differs in any byte.
- A parent's own writes are judged likewise at each start or collect, but only those since the one
  before. A number that it stored earlier doesn't count whole. So if it stores an Int, starts a child,
  and each then changes a different byte of that Int by `store_byte`, both changes are kept.
- Each Int or float that's stored in a `Memory` is noted as a number, and nothing else is.
- A process never forgets a number, and a merge adds just those that the child changed. So one that
  was stored at any depth is whole in each process that merges it.

It's only tested that the way in which the inputs were stored doesn't matter.

**Conflicts.** Proved:
- If two uncollected children changed a byte or a number to different values, and both returned,
  collecting the second is refused and lists the first. That holds whether or not the first was
  merged, and whatever their parent stores, starts or collects in between. A child that faulted
  competes with nobody.
- If a parent starts two children that only store, and collects them in order, they can conflict with
  each other only at a byte that the stores of both cover. In other families that's only tested.
- A child that returned is refused if it has a rival, and is merged otherwise. A rival changed one of
  the same bytes to another value. It can be a sibling that returned, and was collected between this
  child's start and its collection. Or it can be the parent, by its writes as they stood at any start
  or collect after this child's start.
- The `Fault` has the process numbers of the child and of every rival.
- A parent's record of changes keeps each one while a child that missed it is uncollected. It has none
  that every uncollected child has seen.

It's only tested that each rival is listed once and in order, what the message says, and how much
memory a run takes in all.

**Faults.** Proved:
- A step that fails ends its process, with that very failure as its fault. A process that ended with
  a fault reports it, and offers no changes.
- Collecting a child that faulted or conflicts gives that fault to the parent's `recover`, whatever
  its kind. The parent goes on if the answer is true, and otherwise ends with the same fault.

**A limit on steps.** These parts are proved of one process, given how many steps it's allowed.
Working out that number from the run's limit is only tested.
- A step counts as one however it ends, and a collect adds just the child's steps, whatever comes of
  it. The count is the same however the process is preempted, and however late its children end.
- A step or a collect that fits does just what it would with no limit. None takes the count past
  what's allowed, and at one that would, the process reports that a step was refused.

It's only tested that these add up for a whole family: that a run that fits is unchanged, that one
that doesn't always stops, which process it names and with what results, its `earlier_fault`, and the
`steps` in a result. Random families are compared with the plain kernel, small ones at every limit,
and bench/runaways.stet has families that would never end. What a limit costs is only tested too: its
memory in tests/runaways.tests and bench/footprint.stet, its time in bench/generations.stet, and that
children still run side by side in test/side_by_side.stet.

**Memory.** Proved:
- Collecting a child that conflicts or faulted leaves every byte of its parent as it was.
- Collecting any other brings in each byte that counts as changed, and changes no other byte.
- A child starts with exactly its parent's bytes, and a store never reaches a page that's shared.
- A store to a `Memory` changes only its own bytes. It fails, and changes nothing, exactly when some
  of those are outside the memory. Bytes and Ints load as they were stored, and a float loads from
  the bits that it was stored as.
- Two memories are `==` exactly when they have the same size, and the same bytes in every page.

It's only tested that `store_floats` and `load_floats` agree with one float at a time, that a `Process`
passes each load and store on to its memory, and that a table's width doesn't slow them down.

**Totals.** Proved:
- A declaration is refused, and changes nothing, exactly when its name is taken or its edges are bad.
- An add fails, and changes no total, exactly when the name wasn't declared or the value isn't
  finite. Otherwise the named total gains that value once, with its tag and in the right band, and no
  other total changes.
- A child starts with its parent's totals, and with no values of its own. Merging it gives the parent
  each value that it added or merged exactly once, and no others. Collecting a child that faulted or
  conflicts leaves the parent's totals untouched.
- A reading has the count, the bands, the lowest and the highest of just the values that reached the
  total. The total keeps their exact sum, and a reading's sum and mean are never minus zero.
- The same values and tags give the same reading, in any order and however they were merged.
- Two `Totals` are `==` exactly when their names, edges and readings are the same.

Turning that exact sum into a reading's `sum` and `mean` is only tested: the division, the rounding,
and the infinity for a sum that's too large. The tests compare them with the plain kernel, which keeps
every value and rounds by other code. The names in errors, and what totals cost, are only tested too.

**Only touched pages are compared.** Proved:
- A page counts as touched only if the process stored to it or merged a change to it.
- When a child returns, it searches no more pages for changes than it touched up to its last start or
  collect, plus those that it has written since.
- At a start or a collect, a parent searches no more pages than it has written since the one before.

Those counts leave out checking the changes against rivals, merging them, and the 64 bytes on each side
that are compared if a number crosses a page's edge. It's only tested that the rest of a start or a
collect doesn't grow with the memory, or with the number of siblings that agree.

**Process numbers and output.** Proved: a start gives the child its parent's number followed by the
next in order, and a collect adds all of the child's output after its parent's. Printing, and how a
process's number is spelled, are only tested.

Children's numbers are checked at run time, as addresses are.
