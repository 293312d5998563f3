# Notes

## Open questions about the spec
None.

## Rules that must always hold
1. The same program and inputs give identical memory, output, totals, steps and faults under every
   schedule, even if the run is out of steps. Such a run never hides a fault that had already ended
   process 1. A total's readings depend only on which values and tags reached it, and never on their
   order, how they were split among processes or the order of collection.
2. Two children that change the same byte or the same number to different values always cause a
   conflict that names both, however deep in their families it was stored. Children whose stores
   cover separate bytes never conflict with each other, however close those are.
3. A merge is all or nothing. It brings in every byte that the child changed and no other, and counts
   each value exactly once in each process that it reaches. A failed merge leaves the parent's memory
   and totals untouched.
4. Nobody sees another process's writes except at a meeting: a child sees its parent's memory as it
   was at the start, and a parent sees a child's only by collecting it.
5. Output and process numbers follow the family tree.
6. A step that fails ends its process with that fault. A child that faults is never merged, and the
   parent that collects it is always asked whether to recover.
7. A total's sum and mean are the exact results, rounded once, and are never minus zero.
8. Every step of every process counts as one, even if it fails, or its process faults, conflicts or
   is left behind. Waiting, merging and recovering aren't steps.
9. A run that needs no more steps than its limit gives the same memory, totals, output and fault as
   it does with no limit. It takes about as long, and its children still run side by side.
10. A run that needs more always stops, with the fault `out_of_steps`, so long as each of its steps
    ends. That's the whole run's fault and not a child's, so nobody is asked to recover from it.
11. Collecting a child compares only the pages that it touched, however large the memory is, and looks
    only at the totals that it added to or merged. A start takes no longer for there being more
    totals, and a total doesn't keep each value.
12. A parent keeps no change that every uncollected child has seen. Saving memory never loses a
    conflict, or changes which process is refused a step.

## Other rules
- Rule 1 doesn't cover whether a run panics or hangs, if it could do either.
- A fault doesn't stop the children that it leaves behind. One of them that never ends hangs a run
  that has no limit.
- Siblings that were left behind count against a limit in the order of their numbers.
- A child whose last step is the last that the limit allows is still collected.
- A child that starts after a sibling was collected has seen that one's work, and may overwrite it.
- A conflict is found when the later of the two children is collected. So a parent that doesn't
  recover reports the first conflict only.
- A parent's own writes are judged even when it collects a child that faulted.
- A conflict gives one byte for each rival, the lowest that both count as changed, to different
  values. If the parent gave that byte several values, it's the latest that differs from the child's.
- A collected child's output is kept even if it faulted or conflicts. An uncollected child's is lost.
- `recover` is asked only about a collected child. A process's own fault always ends it.
- A memory starts as zeros and has a fixed size. Ints and floats are little-endian, and every NaN is
  stored as the same bytes.
- A total's name is any text, even an empty one, and is matched byte for byte. A tag is any Int.
- An edge of minus zero is the same edge as zero.
- Adding a NaN or an infinity to a name that wasn't declared is reported as the undeclared name.
- A step can catch a bad address, or a failed add or read of a total, and then hasn't faulted.
- If process 1 faults, the run's results have all that it stored, printed and added before then, even
  in that step.
- The order in which totals were declared doesn't matter to `==`.
