# Notes

## Open questions about the spec
- **Which two children compete?** Taken to be any two of one parent whose lives overlap. A child
  that starts after another was collected has seen that one's work, and may overwrite it.
  Otherwise no forecast could run a second round.
- **Is the byte really the unit?** Taken literally. So if two children change *different* bytes of
  one 8-byte number, both changes merge, and the number is one that neither wrote. It's the same
  number on every run. Give each child its own numbers to write.
- **Does a write of the old value count?** No. The spec says "the bytes that changed", so a byte
  that a child leaves as its snapshot had it competes with nobody.

## Rules that must always hold
1. The same program and inputs give identical memory and output under every schedule. If the run
   fails, it fails the same way.
2. Two children changing the same byte to different values always cause a conflict that names both.
3. A failed merge leaves the parent's memory untouched.
4. A merge brings in every byte that the child changed, and changes no other.
5. Nobody sees another process's writes except at a meeting: a child sees its parent's memory as it
   was at the start, and a parent sees a child's only by collecting it.
6. Output and process numbers follow the family tree.
7. Collecting a child compares only the pages that it touched, however large the memory is.
