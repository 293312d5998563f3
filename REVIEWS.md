# Reviews

## 2027-01-09, at f5e8b27
One bug, in speed. No wrong answer was found.

### What was tried
- 40,000 random families, each under five schedules, against a separate model in Python with exact
  fractions. They had up to 150 siblings, overlapping numbers across page edges, memories of up to
  2^56 bytes, NaNs, the smallest and largest floats, tied tags, faults, cycling children, and limits
  at, below and far above what they needed. Memory, totals, output, steps and faults all agreed.
- Chains of up to 2 million generations, with and without a limit, and 33 million children in turn.
- A run inside a step, a step that recurses a million deep, and `cores` and `quantum` at their largest.
- Sharing a counter between processes. A `shared` type and atomic words don't compile, and a
  `locked` type is copied.
- README.md's two examples, from another project by `stet add`, and the demo.

### Bug: a limit makes a deep family that leaves children behind quadratic, even if it fits
**Input.** Each of n generations takes five steps: it starts a child A, collects A and recovers from
its fault, starts the next generation, collects that, and returns. A starts a child that just
returns, and gives up in its second step, leaving that child behind. Generation n + 1 just returns.
Nothing is stored or printed, and the schedule is the default. The run succeeds in 8n + 1 steps.

**Right answer.** About the same time with `step_limit: 8 * n + 1` as without. README.md says "A run
that fits in its limit takes about as long as with none", and TICKET.md asks for that too.

**What it did.** The result is right, but twice the depth takes four times as long. A limit of 10^12
is as slow.

| n | No limit | A limit that just fits |
|-:|-:|-:|
| 100,000 | 0.4 s | 2.3 s |
| 200,000 | 0.7 s | 9 s |
| 500,000 | 1.4 s | 53 s |

One fault is enough. Let each of n generations start the next, start a child that just returns, and
collect the first, with nobody recovering, and let generation n + 1 give up. With a limit of 4n + 1,
that fault is reported after 4 s for n = 100,000, and 112 s for n = 500,000. With none, it takes
0.3 s and 1.4 s. It needs a very deep family: the first input takes 0.5 s for n = 50,000.

### For the owner to decide
README.md or NOTES.md gives each of these, so none is counted as a bug. Each was tried, and could hurt.

1. **Running out of steps can hide the real fault.** Child 1 gives up with "bad data", child 2 cycles,
   and process 1 collects child 1 and ends with its fault. With a limit, the only report is "process
   1.2 was refused a step", and "bad data" is nowhere in the result. With none, the run hangs, though
   process 1 has already failed.
2. **A large limit can fill the machine's memory before it stops a runaway.** Let a scenario start and
   collect one helper in each iteration, and never converge. With a limit of 100 million, the run
   takes 23 s and 1.5 GB. That many steps with no limit take 13 MB. At that rate, a limit of 10
   billion, which is under an hour's work, would need 150 GB.
3. **With a limit, the schedule can decide between a result and a crash.** Child 1 cycles, child 2
   panics in its first step, and the limit is 1,000. `Schedule { cores: 1, order: :oldest_first }`
   gives a `Stopped` that names 1.1. The default schedule panics, and every result is lost.
4. **What the cycling process printed is lost.** A child that prints each iteration is named when the
   limit is reached, but the output has none of its lines, which would show why it cycled.
5. **Some races give a wrong number and no conflict.** Each of these starts from 0. If two children
   store the Ints 1 and 256 by `store_bytes`, the result is 257. If both add 1, it's 1. If one stores
   the result 0 and the other 5, it's 5, so overlapping batches can go unnoticed.
