# Notes

## Open questions about the spec
- **Does order matter?** The spec speaks of finding its place again, so outputs are compared in
  order. A record that moved counts once as only in old and once as only in new. To compare without
  regard to order, end both commands with `| sort`.
- **Is it abnormal to exit with 0 before the input has ended,** as `head` does? It's taken as normal.

## Rules that must always hold
1. Every output record is counted once: as matched, as changed, or as found on one side only.
2. One missing record doesn't make later matching records count as changed.
3. The versions are never called equivalent if either one ended abnormally, or if anything differs.
4. A difference is excused only by a tolerance that I declared for that field, and only within it.
5. Both versions get all of the same input, and neither has to wait for the other.
6. The same two outputs give the same counts, however their timing falls.
7. When the comparison ends, nothing that it started is still running, and no file is left behind.
