# Notes

## Open questions about the spec
None.

## Rules that must always hold
1. A tree that makes anyone their own ancestor is refused, and the loop that I'm shown is really in
   my tree. No other tree is refused as a loop.
2. I never see an estimate whose standard error is above my limit, and I see every other one.
3. Every estimate comes with an honest standard error. An outcome that's too rare to have come up
   isn't passed off as impossible, and an error of 0 is only shown for a value that's exactly right.
4. The same inputs and seed always give me the same results.
5. Anyone who could change what a pair shares counts, however far back they are. A parent whom I named
   is never quietly taken as unknown: at every place on a chromosome, their child has what one of their
   two copies has there, and it changes copy as often as the chromosome's length says. The one exception
   is a remote ancestor's parents, as README.md defines them, who make no difference to a report and add
   nothing to a trial's time.
6. Relatives are counted as sharing DNA exactly where they have it from the same source, in a segment
   that's at least as long as I asked. A segment counts whole or not at all, and unknown parents never
   make two people related.
7. Every trial falls in exactly one band.
8. A length means the same in either unit: 7 cM counts just the segments that 0.07 morgans counts, and a
   cut at 80 cM parts the totals just as one at 0.8 morgans does.
9. A warning never changes a report or an exit code.
10. If I stop a run, I keep the reports that it had finished.

## Other rules

### What's estimated
- A segment doesn't end where its source changes, if the sharing goes on, as in a DNA test.
- A copy is only matched once, so with inbreeding the fraction isn't twice the kinship coefficient.
- The mean length is that of all the trials' segments together. Until a segment is seen, its error is
  "unknown" and it's withheld.
- Unrelated people get one line that says so, and no trials.
- Each pair is sampled by itself. Its results don't depend on the other names, on the order of the
  tree's lines or on people who aren't its ancestors. They do depend on which of the two is named
  first, and on the order of the chromosomes.

### Standard errors
- Only a parent and child get an error of 0. They get it for the fraction and its standard deviation
  too, unless the child's parents are related.
- Any other error has a floor: the amount by which one more surprising trial would move the estimate.
  That trial differs by a segment as long as the longest chromosome, and on both copies if both
  relatives are inbred.
  - For the fraction, the number, the total length and the chance, the floor is three times that. For
    the number's standard deviation, the trial differs by three segments. For the mean length, three
    more segments are split in two.
  - This overstates the error for very distant relatives, or for a chromosome of hundreds of morgans,
    until enough trials have run. For sixth cousins on a human genome, the fraction's error is 7 times
    too large at 1,000 trials.
- A band's error is worked out as for the chance of sharing any DNA, floor included, even if no total
  could fall in that band.
- A percentile's error comes from the totals that are ranked near it. With n trials, and p as a share
  of 1, let T(r) be the r-th smallest total. The estimate is T(k), where k = ceil(np). The number of
  trials below the true percentile varies by s = sqrt(np(1 - p)). For each z of 1, 2, 3 and 4, let
  d = ceil(zs) + 1. The error is the largest of (T(k + d) - T(k)) / z and (T(k) - T(k - d)) / z, and is
  never less than the total length's floor, which is 3 times the longest chromosome, divided by n.
  - T(r) is 0 below rank 1, and the whole genome's length above rank n. So the error is much overstated
    until about 20 trials lie beyond the percentile, which takes about 20,000 trials for 99.9.
  - If a percentile is at the edge of a gap in the totals, such as from 0 to the least segment, its
    error is at least a quarter of the gap until the trials show which side it's on. They may never.

### The output
- A withheld estimate still shows its error. Errors are rounded to two digits or to a whole number,
  with more digits if rounding would cross the limit. A value is rounded to its error's second digit.
  Each row is rounded by itself, so the bands may not add up to exactly 1.
- An exact value is written to nine decimal places at most, without trailing zeros, and so is a number
  in a label or in the table's first line. It has 15 digits at most, so from a million centimorgans up
  there are fewer places. That can only round a mean length.
- A run ends at the first report that can't be written, with exit code 101 even if an estimate was
  withheld. If a pipe's reader has gone, as after `| head`, it ends quietly by SIGPIPE.

### The files
- A line may end with LF, CR LF or CR, and a byte order mark at the start of any line is ignored.
- Names are case-sensitive. A person or a chromosome that's listed twice, the same person as both
  parents, and a relative who's named twice are refused. Nobody's sex is checked.
- If a tree has several loops, one is shown.
- The chromosomes may add up to a million morgans, which keeps every place exact, and refuses lengths
  that were given in base pairs.

### Lengths
- Lengths are rounded to a billionth of a morgan, and only the least segment can then be 0. A negative
  one is refused however small it is, but `-0` and `1e-400` are a least segment of 0.
- A length in centimorgans is read as the same digits would be in morgans, with the point two places to
  the left, so even one that's halfway between two billionths rounds the same way.
- `inf` and `nan` aren't lengths, and get exit code 2. So does `--max-error 1e999`.
- Cuts that don't rise from above 0 once they're rounded get exit code 2, before any file is read. So
  may two rising cuts that are far too long for any genome, if they agree in their first 15 digits or
  are both above 1e300.
- A least segment or a cut that's too long for the genome gets exit code 1, however large it is. That's
  checked after the files and the names, and the least segment is checked first. The message names the
  option. Only without `--centimorgans` does it go on to say to divide by 100 or to use that option.

### Warnings
- Warnings come after all the inputs are accepted, even if no trial is needed. The one for a stand-in
  for an unknown parent is first, then the one for a chromosome's length, as rounded, and then the one
  for its name. Each is one line, gives the file and the first line that calls for it, and comes once
  at most.
- A stand-in's warning gives their own line, and not a child's. They may be one child's father and
  another's mother. `NA` and `na` are two people, so with one child each they get no warning.
