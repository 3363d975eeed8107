# Notes

## Open questions about the spec

SPEC.md is a short brief, so these were decided here.

- **When does a paper have to be valid?** When the number is called, which is when the clerk
  looks at it. It may expire while the clerk works. At its expiry hour it's already expired.
- **How does a slow request get "in front of you" if lines are served in order?** Nobody cuts in.
  A rival adds a complaint to a number that's already ahead of yours, or takes a number just
  before you were going to.
- **What's a rival's "current plan"?** The one that it makes in the hour when it would pay, after
  everybody has moved. A paper can still go to waste if the lines change after that.

## Rules that must always hold

1. Each relative stands in at most one line.
2. Lines are served strictly in order: nobody is called while an earlier number waits in that line.
3. An expired paper is never accepted, and nor is a missing one.
4. A rival never pays for a paper that its current plan shows expiring before use.
5. A family pays only the listed fee, only for a paper that's approved, and never goes into debt.
6. Rivals move by the same rules as I do.
7. The game goes on until somebody opens for business, and somebody does even if I only wait.
