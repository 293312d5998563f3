# repeatable

This package runs parallel work that has to give the same bytes every time, such as a forecast that
will be rerun and audited. Each process works on a private snapshot of memory, and changes meet only
when a parent collects a child. So preemption and core count can't change the answer, and competing
writes are reported as a conflict, the same one on every run.

**What's proved.** The rules for one process and its children are proved: what's merged, what
conflicts, what a fault does and what a total counts. That a whole run gives the same result under
every schedule is only tested. [The full list](#whats-proved-and-whats-tested) is below.

**What it costs.** A small child takes a few microseconds to start and collect, however large the
memory is. Children that do real work share all the machine's cores. A few unusual shapes of work
are much slower or larger, and [Costs](#costs) lists them.

## A first run
In your own project, run `stet add DIR scope/repeatable`, where DIR is this folder. Save this program
as squares.stet, and run it with `stet run squares.stet`. It starts three children, each of which
squares one number.

```stet
import scope/repeatable { Call, Memory, Process, Program, Schedule, run }

type Squares = parent(Int) | child(Int)

Squares is Program {
  fn step(edit self, edit process: Process) -> Call<Squares> {
    match self {
      :parent(calls) => {
        self = :parent(calls + 1)
        match calls {
          0..=2 => :start(:child(8 * calls))  // These become children 1, 2 and 3.
          3..=5 => :collect(calls - 2)
          else => :return_to_parent
        }
      }
      :child(address) => {
        value = process.load_float(address)
        process.store_float(address, value * value)
        process.print("process {process.id} squared {value}")
        :return_to_parent
      }
    }
  }
}

fn main() {
  var inputs = Memory.new(24)
  inputs.store_floats(0, [1.5, 2.0, 3.0])
  first = run(Squares.parent(0), inputs)
  again = run(Squares.parent(0), inputs, Schedule { cores: 2, quantum: 1, order: :shuffled(7) })
  Console.print("{first.output}{first.memory.load_floats(0, 3)}")
  Console.print("same bytes: {first.memory == again.memory and first.output == again.output}")
}
```
```text
process 1.1 squared 1.5
process 1.2 squared 2
process 1.3 squared 3
[2.25, 4, 9]
same bytes: true
```

demo/main.stet is a larger example, a Monte Carlo forecast of inflation. Build it with
`stet build demo/main.stet -o tmp/demo`, and run `tmp/demo`.

## Processes
A `Program` is a value of your own type with a `step` function. A step loads and stores bytes, Ints
and floats, adds to and reads totals, prints, and ends with `:keep_running` or one of the kernel's
three calls. The process can be preempted after any step.

| Call | What it does |
|-|-|
| `:start(program)` | Starts a child on a snapshot of this process's memory and totals. Children are numbered from 1, so process 1.4's second is 1.4.2. |
| `:collect(number)` | Waits for that child, adds its output to this process's, and merges the bytes that it changed and the values that it added to totals. |
| `:return_to_parent` | Ends the process, which has to have collected all its children. |

A `Schedule` sets the number of simulated `cores`, the `quantum` of steps in a turn, and the `order`,
which is `:newest_first`, `:oldest_first` or `:shuffled(seed)`. The simulated cores run on the
machine's real ones.

**Compare two runs by their `memory`, `totals` and `output`, and not as whole Outcomes.** An `Outcome`
also has `turns`, the one part of a result that depends on the schedule, and `==` compares that too.

## Totals
A counter in memory can't be shared: two children that each add 1 leave 1. Use a named total, which
is kept apart from the memory, never conflicts, and reads the same however the work is split.

```stet
import scope/repeatable { Call, Declarations, Memory, Process, Program, run }

type Paths = parent(Int) | path(Int)

Paths is Program {
  fn step(edit self, edit process: Process) -> Call<Paths> {
    match self {
      :parent(calls) => {
        self = :parent(calls + 1)
        match calls {
          0..=2 => :start(:path(calls))
          3..=5 => :collect(calls - 2)
          else => :return_to_parent
        }
      }
      :path(number) => {
        process.add_to_total("rate", 2.5 + F64(number), tag: number)
        :return_to_parent
      }
    }
  }
}

fn main() {
  var totals = Declarations.new()
  totals.add("rate", edges: [3.0])
  rate = run(Paths.parent(0), Memory.new(0), totals: totals).totals.read("rate")
  Console.print("{rate.bands[1]} of {rate.count} paths are at 3% or more")
  if rate.highest is some(top) { Console.print("the highest is path {top.tag}, at {top.value}%") }
}
```
```text
2 of 3 paths are at 3% or more
the highest is path 2, at 4.5%
```

Totals start empty in each run. Edges are optional, and have to be finite and strictly rising.
`Declarations.add` fails with a `BadDeclaration` that names the total if they aren't, or if the name
is taken. A tag is 0 if it's left out, and minus zero is taken as zero.

`process.read_total(name)` in a step, or `totals.read(name)` after a run, gives a `Reading`.

| Field | What it has |
|-|-|
| `count` | The number of values. |
| `sum`, `mean` | The exact result, rounded once to the nearest float, with ties to even, and never minus zero. A sum that's too large reads as an infinity, and later values can bring it back. |
| `lowest`, `highest` | The `value` and its `tag`. Of equal values, the smallest tag wins. |
| `bands` | The count in each band. There's one more band than edges, and a value on an edge is in the band above it. |

An empty total has a sum of 0, and no mean, lowest or highest.

A child sees the totals as its parent saw them at its start, with what it has added or merged since.
Merging it brings in just those later values. A child that faulted or conflicts brings in nothing,
even from its own children. Adding a NaN or an infinity, or using a name that wasn't declared, fails
with a `BadTotal` and changes no total.

An `Outcome` and a `Stopped` both have process 1's `totals`. Two `Totals` are `==` when they have the
same names and edges, and every reading is the same.

## Conflicts
A child conflicts if it changed a byte to one value, and a rival changed it to another. A rival is
its parent, or a sibling that returned and was collected after this child's start. None of the
child's changes are merged, and the `Fault` names it and every rival:

    conflict at byte 8008: process 1.1 wrote 166 and process 1.2 wrote 49

A child has changed a byte if it differs from its snapshot when it returns, whether it stored or
merged that value. A child that faulted competes with nobody.

**A number competes as a whole.** A number is the 8 bytes of one Int or float that a process stored,
at any address, and `store_floats` stores one for each float. If any of its bytes ends up different,
all 8 count as changed, so two children that store 1 and 256 over 0 conflict. A number stays whole as
it's merged up the family. Each is judged by itself, even if it overlaps another, and one that ends
up as it was competes with nobody. Other bytes count one at a time, so don't store a number by
`store_bytes`. How the inputs were stored doesn't matter.

A parent's own writes are judged at each start or collect, but only those since the one before. So if
it stores an Int, starts a child, and each then changes a different byte of that Int by `store_byte`,
both changes are kept.

**Some races give a wrong number and no conflict.** Starting from 0, two children that store 1 and 256
by `store_bytes` leave 257, two that each add 1 leave 1, and if one stores 0 and the other 5, it's 5.

A refused child still competes, so a later sibling can be refused too, for a value that was never
merged. A conflict between cousins is found where their branches meet, so it names those two ancestors
and a byte, and not the processes or the numbers that were stored.

## Other faults
A process also faults if it uses a bad address, fails with a `BadTotal`, collects a child that it
doesn't have, returns without collecting one, or fails with `GaveUp { reason }`. A fault ends the
parent that collects it too, and so on up, until `run` fails with
`Stopped { fault, memory, totals, output, steps, earlier_fault }`. To carry on instead, give your
Program a `recover(edit self, fault: Fault) -> Bool` that returns true.

A panic in a step isn't a fault. It ends the whole program, and if several processes would panic, the
schedule decides which does.

## A limit on steps
A process that cycles for ever hangs the run, unless you give it a limit, as in
`run(first, inputs, step_limit: 1_000_000)`. A run that needs more steps than that fails with a
`Stopped` whose problem is `:out_of_steps(limit)`, and nobody is asked to recover:

    process 1.37 was refused a step, as the run had reached its limit of 1000000

The limit is an Int of 1 or more, for the whole run. Every step of every process counts as one, even
if it fails, or its process faults, conflicts or is left behind. Waiting, merging and recovering
aren't steps. A run that fits, even exactly, ends as it would with no limit. To help you choose one,
an `Outcome` and a `Stopped` both have the run's `steps`. For a run that ran out, that's the limit.

**A step can't be interrupted, so one that never ends still hangs the run.** Take a step for each
iteration, and don't loop inside one until it converges.

A run that runs out has the same faults, memory, totals and output under every schedule. For that,
steps count in one fixed order: as if a child ran only while its parent waited to collect it. So if
you collect 100 scenarios in order and the 37th cycles, you get the results of the first 36. Children
that were left behind count after process 1 has ended, in the order in which they were left. If they
use up the limit, that's the run's `fault`, however process 1 ended. If it had ended with a fault, the
`Stopped` has that one as its `earlier_fault`, which is none in any other result. Its text gives both:

    process 1.2 was refused a step, as the run had reached its limit of 1000; process 1 had already ended with this fault: process 1.1 gave up: bad data

Children still run side by side. So before a run that doesn't fit stops, it may do several times its
limit's worth of work, and throw away what doesn't count. A step among those can still panic or hang,
so the schedule can decide whether you get a `Stopped` or a crash that loses every result.

A child that's refused a step is never collected, so what it printed isn't in the output.

## Costs
A start takes constant time. A process copies a page of 4 KiB when it first writes to it, and a
collect looks only at the pages, totals and bands that the child touched. A run that fits in its
limit takes about as long as with none.

bench/main.stet gave these times on an AMD EPYC. Each is the median of 7 runs with no limit.

| Work | 1 core | 4 cores |
|-|-:|-:|
| 64 children only compute | 2.0 s | 0.6 s |
| The same, in 100,000 steps each | 2.0 s | 0.6 s |
| 64 children rewrite 256 MiB 4 times, by `load_floats` and `store_floats` | 0.8 s | 0.4 s |
| The same, by `load_float` and `store_float` | 1.4 s | 0.6 s |
| 100,000 children store a number each | 0.2 s | 0.2 s |
| The same, where each inherits 256 MiB of written pages | 0.3 s | 0.3 s |
| 100,000 children overwrite a byte that an older, uncollected one hasn't seen | 0.6 s | 0.6 s |
| 16,384 children write all over a memory of 1 TiB | 0.03 s | 0.04 s |
| 100,000 children are each passed a number at the end of 64 PiB | 0.6 s | 0.6 s |
| A binary tree has 524,287 processes | 0.5 s | 0.7 s |
| 64 children each add 0.1 to a total 100,000 times | 0.8 s | 0.5 s |
| Process 1 adds to 100,000 totals, and 100,000 children each add to one | 0.5 s | 0.6 s |
| 100,000 children, and their parent before each start, add to a total with 100,000 edges | 0.5 s | 0.6 s |

**These take quadratic time.** Their times are rough.
- A deep chain passes its changes and output up once for each generation. If each of 100,000 prints a
  line, that takes 20 s.
- If many children differ at one byte and the parent recovers, each conflict names all the earlier
  ones. So 4,000 that share a scratch address take 0.6 s, and 50,000 take over 3 minutes.
- If a parent rewrites a byte before each start, every child conflicts with it there, and it recovers
  each time, 20,000 children take 5 to 6 s.

**These take a few times as long as usual, at most.**
- A load from a page that the process only reads takes about twice as long beyond the first 16 MiB,
  and four times as long near the end of 64 PiB. How far apart a table's rows are doesn't matter.
- Storing a page's numbers takes up to twice as long, and 520 more bytes, unless they lie end to end
  and are stored in rising order.
- A limit makes a deep family that only starts children and leaves them behind up to 1.5 times as slow.

A total keeps an exact sum of at most about 270 bytes, and a count for each band that isn't empty. A
reading lists every band, so it takes longer with more edges.

**These can fill the machine's memory.** A runaway that only starts and collects helpers doesn't, once
every step that counts before its own has been taken.
- A parent keeps a changed page while any child that hasn't seen it is uncollected. Keeping 512
  children going at a time is cheap, but one that stays uncollected holds every change since its start.
- Under a limit, a process that runs ahead of the order in which steps count keeps about 50 bytes for
  each process that it or its descendants collect. That's so of a second runaway. It's also so of one
  that keeps an earlier scenario, or its own parent, from getting a turn, as it can on one core with
  the newest first.
- Under a limit, each child that's left behind takes about 500 bytes until after process 1 has ended.
  So a runaway that leaves one behind in each iteration grows with the limit.

## What's proved, and what's tested
The proofs hold for any Program, but don't rule out a panic or a hang. They're about one process at a
time, and its meetings with its children. **Nothing is proved of what `run` returns.** For that,
random families are compared with a plain kernel that has no pages and no scheduler, and larger ones
are run on real threads.

**Schedules.** It's proved that a process ends up the same however it's preempted, and however late
and in whatever order its children end. It takes a step only when it isn't waiting or ended, and
collects the very child that it named. Naming one that it doesn't have is a fault, and so is returning
with one uncollected. It's only tested that these add up to the same result for a whole family, that
every process gets its turn, and that the compiler refuses a step that uses a clock or any other port.

**Memory.** It's proved that a child starts with exactly its parent's bytes, and that no store reaches
another's snapshot. A merge brings in each byte that counts as changed and no other, and a failed one
changes nothing. A store to a `Memory` changes only its own bytes, and fails exactly when some are
outside it. Bytes, Ints and the bits of floats load as they were stored, and two memories are `==`
exactly when their sizes and bytes are. It's only tested that `store_floats` and `load_floats` agree
with one float at a time, and that a `Process` passes each load and store on to its memory.

**Conflicts.** It's proved that bytes and numbers count as changed just as [Conflicts](#conflicts)
says, at any depth. A child that returned is refused exactly when it has a rival, and the `Fault` has
the process numbers of the child and of every rival. So if two uncollected children return different
changes to a byte or a number, the second is always refused, whatever their parent does in between.
If a parent starts two children that only store, and collects them in order, they conflict with each
other only at a byte that the stores of both cover. In other families that's only tested. So is what
the message says, that each rival is listed once and in order, and that the way in which the inputs
were stored doesn't matter.

**Faults.** It's proved that a step that fails ends its process with that very fault, and that the
process then offers no changes. A child's fault or conflict is always given to its parent's `recover`.
The parent goes on if the answer is true, and otherwise ends with the same fault.

**Totals.** It's proved that a declaration or an add fails exactly when [Totals](#totals) says, and
then changes nothing. A child starts with its parent's totals. Merging it brings in each value that
it added or merged exactly once, and a failed merge brings in none. A reading has the count, bands,
lowest and highest of just the values that reached the total. It's the same in any order, and never
has a sum or mean of minus zero. The sum that's kept is exact, and two `Totals` are `==` exactly when
their names, edges and readings are. Dividing and rounding that sum is only tested, as are the
infinity for one that's too large and the names in errors.

**The limit.** It's proved of one process, given how many steps it's allowed, that a step counts as one
and a collect as just the child's steps, under any schedule. What fits is done just as with no limit,
and at what doesn't, the process reports that a step was refused. Working out that allowance is only
tested. So it's only tested that a run that fits is unchanged, that one that doesn't always stops, and
what its result says.

**Process numbers and output.** It's proved that a child gets its parent's number followed by the next
in order, and that a collect adds all of the child's output after its parent's. Printing, and how a
process's number is spelled, are only tested.

**Costs.** It's proved that a page counts as touched only if the process stored to it or merged a change
to it. A child that returns searches no more pages for changes than it touched up to its last start or
collect, plus those that it has written since. A parent searches no more than it has written since its
last start or collect. It keeps each change while a child that missed it is uncollected, and no longer.
All other time and memory is only tested, including that of checking for rivals, of merging, and of
comparing the 64 bytes on each side of a page whose edge a number crosses.

## Working on the package
Run these in this folder. Together they take a few minutes.

    stet prove --thorough             # proves the claims
    stet test --thorough --scripts    # runs the tests, and the scripts in test/

`stet test` alone is quicker, and leaves out the scripts, which run the benchmarks. Each benchmark
checks its own answers. To run one by itself, build it, and put its name in place of `main`:

    stet build bench/main.stet -o tmp/bench && tmp/bench

| Benchmark | What it measures |
|-|-|
| main | It times the work in the table above, with and without a limit. For one core, run `taskset -c 0 tmp/bench`. |
| columns | It checks that a table's width doesn't slow down its loads and stores. |
| generations | It checks that a limit doesn't slow down a deep family much. |
| runaways | It times how soon a limit stops families that would never end, under three schedules. |
| footprint | It checks the peak memory of long runs. |

The public names are in repeatable.stet, and the code is in kernel/. To follow a run, read family.stet,
scheduler.stet and then limit.stet. To follow a merge, read task.stet, address_space.stet and then
collisions.stet. The laws about several calls are in proved.stet. The plain kernel is tests/plain.tests.
Keep it and the spec functions apart from the code that they check, so that one slip can't change both.
NOTES.md has the rules that must always hold.
