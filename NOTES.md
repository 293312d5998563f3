# Notes

## Open questions about the spec
None.

## Rules that must always hold
1. The same program and inputs give identical memory, output and totals under every schedule. If the
   run ends with a fault, it's the same fault. That includes a run that runs out of steps, and the
   number of steps is always the same too.
2. Two children changing the same byte to different values always cause a conflict that names both.
3. A failed merge leaves the parent's memory untouched.
4. A merge brings in every byte that the child changed, and changes no other.
5. Nobody sees another process's writes except at a meeting: a child sees its parent's memory as it
   was at the start, and a parent sees a child's only by collecting it.
6. Output and process numbers follow the family tree.
7. Collecting a child compares only the pages that it touched, however large the memory is.
8. A child that faults is never merged, and the parent that collects it is always asked whether to
   recover.
9. A step that fails ends its process with that fault.
10. Two children that change the same number to different values always cause a conflict that names
    both, however deep in their families it was stored.
11. Children whose stores cover separate bytes never conflict with each other, however close those
    are.
12. A total's readings depend only on which values and tags reached it, and never on their order, how
    they were split among processes, the order of collection or the schedule.
13. A value counts exactly once in each process that it reaches, and a failed merge leaves the
    parent's totals untouched.
14. A total's sum and mean are the exact results, rounded once, and are never minus zero.
15. A total doesn't keep each value. A start takes no longer for there being more totals, and a
    collect looks only at those that the child added to or merged.
16. A run that needs no more steps than its limit gives the same memory, totals, output and fault as
    it does with no limit.
17. A run that needs more always stops, with the fault `out_of_steps`, so long as each of its steps
    ends. That's the whole run's fault and not a child's, so nobody is asked to recover from it.
18. Every step of every process counts as one, even if it fails, or its process faults, conflicts or
    is left behind. Waiting, merging and recovering aren't steps.
19. A parent keeps no change that every uncollected child has seen. Saving memory never loses a
    conflict, or changes which process is refused a step.
20. A run that runs out of steps never hides a fault that had already ended process 1, and gives the
    same second fault, or none, under every schedule.
21. A run that fits in its limit takes about as long as with none, and its children still run side by
    side.

## Other rules
- Rule 1 doesn't cover a panic, which ends the whole program. The schedule decides which of two
  panics is seen, between a panic and a hang, and whether a step beyond the limit gets to do either.
- A fault doesn't stop the children that it leaves behind. One of them that never ends hangs a run
  that has no limit. If they use up a limit, that's the run's fault, and any that process 1 ended
  with is the `earlier_fault`. No other result has one.
- For rule 1, steps count against a limit in one fixed order: as if a child ran only while its parent
  waited to collect it. Children that were left behind count after process 1 has ended, in the order
  in which they were left, and siblings by their numbers.
- A child whose last step is the last that the limit allows is still collected.
- Two children of one parent compete only if their lives overlap. A child that starts after another
  was collected has seen that one's work, and may overwrite it.
- A child that faulted competes with nobody.
- A write of the old value doesn't count as a change, unless it's to a byte of a number that changed.
- A refused child still competes with its siblings, so of three children that give a byte three
  values, every pair is named.
- A conflict is found when the later of the two children is collected. So a parent that doesn't
  recover reports the first conflict only.
- The parent's own writes count as they stand at each of its starts and collects, even of a child
  that faulted. A child's count as they stand when it returns, and include what it merged from its
  own children.
- When a parent's writes are judged, only the numbers that it has stored since its last meeting count
  whole. So if it stores an Int, starts a child, and then each changes a different byte of the Int by
  `store_byte`, both merge, as they would in an input. At its own return, every number that it has
  stored or merged is judged.
- A conflict gives one byte for each rival, the lowest that both count as changed, to different
  values. If the parent gave that byte several values, it's the latest that differs from the child's.
- A collected child's output is kept even if it faulted or conflicts. An uncollected child's is lost.
- A step can't be interrupted, so one that never ends hangs the run, even if it has a limit.
- `recover` is asked only about a collected child. A process's own fault always ends it.
- A memory starts as zeros and has a fixed size. Ints and floats are 8 little-endian bytes at any
  address, and every NaN is stored as the same bytes.
- A total's name is any text, even an empty one, and is matched byte for byte. A tag is any Int.
- An edge of minus zero is the same edge as zero.
- Adding a NaN or an infinity to a name that wasn't declared is reported as the undeclared name.
- A step can catch a failed add or read of a total, as it can a bad address, and then hasn't faulted.
- If process 1 faults, the run's totals have all that it added before then, even in that step.
- The order in which totals were declared doesn't matter to `==`, and nor does a difference between
  two exact sums that no reading shows.
