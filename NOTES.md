# Notes

## Open questions
- SPEC.md doesn't say when a point is "too large to show as coordinates". Here that's when either
  coordinate doesn't fit in a signed 64-bit integer. Bit strings have no limit.

## Rules that must always hold
1. A point that I convert to bits and back is the same point, and no two strings name one point,
   leading zeros aside.
2. Adding or subtracting strings gives what I'd get by adding or subtracting their coordinates.
3. A sum always finishes, and one that cancels is just `0`.
4. I'm never shown coordinates that wrapped around. I'm told that they're too large, and only if
   they are.
5. A picture shows the points that counting reaches, where they belong, and an outline shows exactly
   those on the coast.
6. Strings of millions of bits, and pictures of millions of points, take seconds at most.
