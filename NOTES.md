# Notes

## Open questions about the spec
- **Is the budget for the picture or for each pixel?** Here it's the number of samples in the whole
  picture, so that it can move to where the noise is.
- **Which gives way, the budget or the minimum?** The budget does. A budget that can't cover the
  minimum is refused, but late or partial results can use it up early. The minimum is then still
  handed out, since a picture with holes is of no use.
- **Does a late result count?** Yes, even past the budget. Refusing it would make the totals depend
  on the order in which results arrive.
- **What is a sample?** A red, a green and a blue value, each a whole number from 0 to 65,535.
- **What does a seed cover?** One claim. The worker draws all of a pixel's samples for that claim
  from the seed and the pixel's position.
- **May a worker go on after its results are removed?** Not on that render. Its other renders are
  left alone.
- **Can a render be deleted?** The spec doesn't ask for that, so no.

## Rules that must always hold
1. No seed is counted twice for the same pixel.
2. The totals are identical whatever order the same results arrive in.
3. Removing a worker's results subtracts them exactly, and touches nobody else's.
4. No area is declared finished before each of its pixels has the minimum number of samples.
5. No work beyond the minimum is handed out past the budget.
6. A result that was acknowledged is never lost, even in a crash.
7. Only the owner posts renders, lets workers in and removes results, and a worker can only answer
   its own claims.
