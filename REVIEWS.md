# Reviews

## 2027-01-09, at f5e8b27
One bug, in speed. No wrong answer was found.

### What was tried
- 40,000 random families, each under five schedules, against a separate model in Python with exact
  fractions. They had up to 150 siblings, overlapping numbers across page edges, memories of up to
  2^56 bytes, NaNs, the smallest and largest floats, tied tags, faults, cycling children, and limits
  at, below and far above what they needed. Memory, totals, output, steps and faults all agreed.
- Chains of up to 2 million generations, with and without a limit, and 33 million children in turn.
- A run inside a step, a step that recurses a million deep, and `cores` and `quantum` at their largest.
- Sharing a counter between processes. A `shared` type and atomic words don't compile, and a
  `locked` type is copied.
- README.md's two examples, from another project by `stet add`, and the demo.

### Bug: a limit makes a deep family that leaves children behind quadratic, even if it fits
**Input.** Each of n generations takes five steps: it starts a child A, collects A and recovers from
its fault, starts the next generation, collects that, and returns. A starts a child that just
returns, and gives up in its second step, leaving that child behind. Generation n + 1 just returns.
Nothing is stored or printed, and the schedule is the default. The run succeeds in 8n + 1 steps.

**Right answer.** About the same time with `step_limit: 8 * n + 1` as without. README.md says "A run
that fits in its limit takes about as long as with none", and TICKET.md asks for that too.

**What it did.** The result is right, but twice the depth takes four times as long. A limit of 10^12
is as slow.

| n | No limit | A limit that just fits |
|-:|-:|-:|
| 100,000 | 0.4 s | 2.3 s |
| 200,000 | 0.7 s | 9 s |
| 500,000 | 1.4 s | 53 s |

One fault is enough. Let each of n generations start the next, start a child that just returns, and
collect the first, with nobody recovering, and let generation n + 1 give up. With a limit of 4n + 1,
that fault is reported after 4 s for n = 100,000, and 112 s for n = 500,000. With none, it takes
0.3 s and 1.4 s. It needs a very deep family: the first input takes 0.5 s for n = 50,000.

### For the owner to decide
README.md or NOTES.md gives each of these, so none is counted as a bug. Each was tried, and could hurt.

1. **Running out of steps can hide the real fault.** Child 1 gives up with "bad data", child 2 cycles,
   and process 1 collects child 1 and ends with its fault. With a limit, the only report is "process
   1.2 was refused a step", and "bad data" is nowhere in the result. With none, the run hangs, though
   process 1 has already failed.
2. **A large limit can fill the machine's memory before it stops a runaway.** Let a scenario start and
   collect one helper in each iteration, and never converge. With a limit of 100 million, the run
   takes 23 s and 1.5 GB. That many steps with no limit take 13 MB. At that rate, a limit of 10
   billion, which is under an hour's work, would need 150 GB.
3. **With a limit, the schedule can decide between a result and a crash.** Child 1 cycles, child 2
   panics in its first step, and the limit is 1,000. `Schedule { cores: 1, order: :oldest_first }`
   gives a `Stopped` that names 1.1. The default schedule panics, and every result is lost.
4. **What the cycling process printed is lost.** A child that prints each iteration is named when the
   limit is reached, but the output has none of its lines, which would show why it cycled.
5. **Some races give a wrong number and no conflict.** Each of these starts from 0. If two children
   store the Ints 1 and 256 by `store_bytes`, the result is 257. If both add 1, it's 1. If one stores
   the result 0 and the other 5, it's 5, so overlapping batches can go unnoticed.

## 2027-01-09, second review, at 76d23c6
One more bug, also in speed. No wrong answer was found. No code has changed since the review above,
so its bug is still open.

### What was tried
- The time of the same work in tables of every width from 512 to 10,000 floats.
- Parents that keep a fixed number of children going, with up to 2 million in all.
- 40 random families of several thousand processes, which store what they compute from their loads.
  Each gave the same result under five schedules, on one real core and on four, in `tasks.isolated`,
  and in five runs at once that shared their inputs. Limits went from 1 to the largest Int, and the
  seeds included both ends of Int. Stopping a run by a CPU limit or a panic didn't affect later ones.
- A `unique` Program, one with 800 KB of state, and `Declarations` in a constant.
- Sums on each side of overflow, a mean that rounds to zero from below, and `store_floats` of odd NaNs
  at each offset across a page's edge.
- The gaps in README.md and NOTES.md that the review above didn't list.

### Bug: for some widths of a table, working down a column takes 50 times as long
**Input.** The memory is a table of floats, with 1,000 rows and w columns, and starts as zeros.
Process 1 starts 64 children, collects them in order and returns. Child c has column c - 1 to itself,
and takes 10,000 steps. Each step goes through the rows from 0 to 999, and adds 1 to the float at
`8 * (row * w + c - 1)`, by `load_float` and `store_float`. There's no limit, and the schedule is the
default.

**Right answer.** About the same time for each w below. The loads, stores and steps are as many, and
each child touches 1,000 pages. README.md's costs say nothing of the distance between pages.

**What it did.** The result is right, but it can take minutes in place of seconds, on four cores.

| w | Time |
|-:|-:|
| 2,400 | 2 to 3 s |
| 10,000 | 3 s |
| 2,374 | 16 s |
| 2,375 | 151 s |
| 4,750 | 102 s |
| 9,500 | 105 s |

It needs no children. One step that goes down a column 10,000 times takes 8.8 s for w = 2,375, and
0.11 s for w = 2,400. Few widths do it: with 1,000 rows, 41 of those up to 10,000 were over 3 times as
slow as usual. Other heights have their own. With 30,000 rows and 100 passes, rows that are 227 pages
apart take 5.4 s, and 226 pages apart 0.15 s.

### For the owner to decide
README.md or NOTES.md allows each of these, so none is counted as a bug. Each was tried, and could hurt.

6. **Keeping a fixed number of children going uses ever more memory.** Let a parent start 512 children,
   and then start another each time it collects the oldest. Each stores one Int in the next slot. For
   2 million children, that takes 9.1 GB and 24 s, for 16 MB of results. In batches of 512, each
   collected in full before the next, it takes 26 MB and 4 s. With 64 at a time, it's 2.2 GB against
   19 MB. README.md says only that pages are kept "at least" until every uncollected child has seen
   them, which doesn't warn of this.
7. **One stray store can turn seconds into minutes, if the parent recovers.** Let each of n children
   store its own number at the same address, as in a scratch variable. That takes 0.7 s for
   n = 4,000, the size that README.md gives, but 11 s for 16,000 and 194 s for 50,000.
8. **A refused child takes good results with it.** Child 1 stores the Int 1 at 0, child 2 stores 2 at 0
   and at 8, and child 3 stores 3 at 8 and at 16. If the parent recovers, child 3 is refused too, for a
   value that was never merged, and both 8 and 16 stay 0.
9. **A conflict between grandchildren names neither.** If 1.1.1 stores 2.5 at 0 and 1.2.1 stores 3.5,
   the fault is "conflict at byte 6: process 1.1 wrote 4 and process 1.2 wrote 12". Neither of those
   stored anything, and the address and values aren't any that the program used.
10. **Printing makes a deep family quadratic.** A chain of 100,000 generations takes 0.2 s. If each
    prints a line of about 50 bytes, it takes 20 s, and 40,000 take 2.5 s.
