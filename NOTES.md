# Notes

## Open questions about the spec
- **Is the error limit absolute or relative?** The spec compares the standard error itself with one
  limit, so it's absolute, in each estimate's own unit. The count of segments is then usually the
  last to settle, and the fraction shared the first.
- **Does a segment end where its source changes, though the sharing goes on?** Here it doesn't, as
  in a DNA test. So a parent and child share one segment for each chromosome.
- **What is "the fraction shared"?** Here it's the share of both copies, so a parent and child have
  0.5. With inbreeding it isn't twice the kinship coefficient, since a copy is only matched once.

## Rules that must always hold
1. A tree that makes anyone their own ancestor is refused, and the loop that I'm shown is really in
   my tree. No other tree is refused as a loop.
2. I never see an estimate whose standard error is above my limit, and I see every other one.
3. Every estimate comes with an honest standard error. An outcome that's too rare to have come up
   isn't passed off as impossible.
4. The same inputs and seed always give me the same results.
5. At every place on a chromosome, a child has what one of the parent's two copies has there, and it
   changes copy as often as the chromosome's length says.
6. Relatives are counted as sharing DNA exactly where they have it from the same source. Unknown
   parents never make two people related.
