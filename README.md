# kinship

How much DNA should two relatives share, and how widely can that vary? `kinship` finds out by gene
drops. In each trial the earliest ancestors get uniquely labeled chromosomes, each child inherits a
random patchwork of each parent's pair, and the two relatives are compared.

## Running it
`stet build` writes the program to tmp/main. To compare two first cousins:

    $ tmp/main examples/family.txt examples/human.txt cleo dan --seed 1 --max-error 0.01
    cleo and dan, from 287,000 trials
                                  estimate  standard error
    Fraction of DNA shared        0.125087  0.000040
      standard deviation          0.021537  0.000028
    Number of shared segments     40.9555   0.0100
      standard deviation          5.3496    0.0071
    Their total length (morgans)  8.8687    0.0029
      standard deviation          1.5270    0.0020
    Their mean length (morgans)   0.216545  0.000061
    Chance of sharing any DNA     1.000000  0.000010

Name more than two relatives to get a table for each pair. Each is written out before the next pair's trials
start, even to a file or a pipe, so if you stop a run you keep the reports that it had finished.

- A **standard deviation** says how much the line above it varies from one real pair of such
  relatives to another. A **standard error** is the uncertainty from running only so many trials.
- A **segment** is an unbroken stretch of a chromosome on which the two have DNA from the same source.
  The **fraction** counts both copies of each chromosome, so a parent and child share 0.5, or more if
  the child's parents are related.
- A standard error of 0 means that the value is exact, and is written to nine decimal places at most.
  A parent and child share every chromosome throughout, so only their fraction and its standard
  deviation can be uncertain. With `--min-segment`, a shorter chromosome drops out.
- `--max-error` is in each estimate's own unit. Trials run in batches of 1,000, until every standard
  error is within that limit or `--max-trials` have run (1,000,000 by default, and at least 100). An
  estimate whose error is still above the limit is shown as `withheld`. To see that, add
  `--max-trials 5000` to the example.

The exit code is 0 if every estimate is shown, 1 if an input is refused, 2 for a wrong command line
or a file that can't be read, 3 if an estimate is withheld, and 101 if the report can't be written.

## Comparing with a DNA test
These three options work alone or together, and never change what's inherited in a seed's trials. Their
lengths are in morgans, unless you add `--centimorgans`.

- `--min-segment 0.07` leaves every shorter segment out of every row, as a test does. A segment is
  judged by its whole length, and the fraction is still out of the whole genome. A trial's **total**
  adds up the segments that count.
- `--percentiles 5,50,95` adds a row for each number: the smallest of the trials' totals that at least
  that percentage of them don't exceed, including those that share nothing. The numbers have to rise,
  and be from 0.1 to 99.9 in whole tenths. One that's near either end needs many trials.
- `--bands 0.8,1` cuts the totals at these lengths, and adds a row for the chance of each band. A total
  that's exactly on a cut is in the higher band. The lengths have to rise, and be above 0.

A least segment that's longer than every chromosome, or a cut above the genome's length, is refused.

A test talks in centimorgans (cM), of which a morgan has 100. With the switch `--centimorgans`, anywhere on
the command line:
- `--min-segment` and `--bands` are read in cM, and rounded to 0.0000001 cM. So `--min-segment 7` counts
  just the segments that `--min-segment 0.07` counts without the switch.
- The total length, its standard deviation, the mean length and the percentiles are shown in cM, with
  their standard errors, and so are the cuts and the least segment. The other rows aren't lengths.
- `--max-error` is still in each estimate's own unit, so it's 100 times as strict for those lengths.
  Raise it to suit: `--max-error 2` asks for their errors to be within 2 cM.
- The chromosome file is still in morgans.

Say that a test ignores segments under 7 cM, and finds a total of about 90 cM. Are the two second
cousins, like Eve and Finn, or third cousins, like Gus and Iris? Put a band around the total:

    $ tmp/main examples/family.txt examples/human.txt eve finn --seed 1 --max-error 2 \
        --centimorgans --min-segment 7 --percentiles 5,50,95 --bands 80,100
    eve and finn, from 15,000 trials, counting segments of at least 7 cM
                                      estimate  standard error
    Fraction of DNA shared            0.028716  0.000094
      standard deviation              0.011573  0.000072
    Number of shared segments         9.269     0.026
      standard deviation              3.228     0.019
    Their total length (cM)           203.60    0.67
      standard deviation              82.06     0.51
    Their mean length (cM)            21.964    0.040
    Chance of sharing any DNA         0.99973   0.00020
    Total at percentile 5             80.7      1.3
    Total at percentile 50            197.1     1.0
    Total at percentile 95            349.6     1.9
    Chance of a total below 80        0.0484    0.0018
    Chance of a total from 80 to 100  0.0417    0.0016
    Chance of a total of 100 or more  0.9099    0.0023

    $ tmp/main examples/family.txt examples/human.txt gus iris --seed 1 --max-error 2 \
        --centimorgans --min-segment 7 --percentiles 5,50,95 --bands 80,100
    gus and iris, from 5,000 trials, counting segments of at least 7 cM
                                      estimate  standard error
    Fraction of DNA shared            0.006784  0.000075
      standard deviation              0.005317  0.000069
    Number of shared segments         2.591     0.025
      standard deviation              1.794     0.021
    Their total length (cM)           48.10     0.53
      standard deviation              37.70     0.49
    Their mean length (cM)            18.564    0.100
    Chance of sharing any DNA         0.9020    0.0042
    Total at percentile 5             0.00      0.17
    Total at percentile 50            41.17     0.69
    Total at percentile 95            122.1     1.9
    Chance of a total below 80        0.8202    0.0054
    Chance of a total from 80 to 100  0.0816    0.0039
    Chance of a total of 100 or more  0.0982    0.0042

The total fits either relationship, since 90 is between percentiles 5 and 95 for both. But about 8% of
third cousins have a total from 80 to 100, and about 4% of second cousins do. So if the two were equally
likely before the test, the odds are now about 2 to 1 on third cousins.

## The files
Both are UTF-8 text, with spaces or tabs between words. A word that begins with `#` starts a comment,
so a name can't begin with `#`. In the tree, a comment in the place of a father or a mother needs a
space after its `#`: `ann # eldest` and `ann dad mum #eldest` are accepted, but `ann #1 #2` and
`ann #eldest` are refused.

**The tree** has a line `NAME FATHER MOTHER` for each person, in any order. Every named parent needs a
line too. Write `?` for an unknown parent, or the name alone if both are unknown. Each unknown parent
is a different person, who's related to nobody else, so full siblings need both their parents named.
A tree that makes anyone their own ancestor is refused, with the loop:

    kinship: tree.txt: a is their own ancestor: a is a child of b, who is a child of a

Only `?` means unknown. If someone named `0`, `-`, `NA` or `unknown`, in any mix of capitals and small
letters, is a parent of two or more people anywhere in the tree, you get a warning on standard error before
the trials start. They're still taken as one real person, since the name may be meant. No other stand-in for
an unknown parent is noticed.

A tree may be as deep as you like. For a given pair, an ancestor is **remote** if they and all of their own
ancestors each have just one child among the pair and the pair's ancestors, and none of them is one of the
pair. A remote ancestor's parents can't change any true value, so the trials leave them out. The report is
just what it would be if that ancestor's line were only their name, and takes about as long. Everyone else
counts, however far back they are, and the whole tree is still checked for loops and mistakes.

**The chromosomes** have a line `NAME LENGTH` each. The length is in morgans: the average number of
switches between the pair in a generation. Divide centimorgans by 100, even with
`--centimorgans`. Switches are independent of each other and the same in both sexes, so this doesn't
model X or Y.
A chromosome that's longer than 20 morgans, or is named X, Y, chrX or chrY in any mix of capitals and
small letters, gets a warning on standard error before the trials start. It's still used as written,
since a fictional genome may mean it.

## What's proved, and what's tested
The proofs cover single steps of a run, and not the estimates themselves. **That an estimate and its
standard error are right is only tested.** So are reading the files and the command line, finding people by
their names, and wording, rounding and printing the output. No proof rules out a crash or an endless run.

These are proved about the tree and a trial:
- No accepted tree makes anyone their own ancestor.
- The trials take every remote ancestor's parents as unknown, and give everyone else the parents that they
  have in the tree. Two people with an ancestor in common are never reported as unrelated. Both rely on the
  list of the pair's ancestors having each of them once and nobody else, which is only tested. So is that all
  other pairs are called unrelated, and that a remote ancestor's parents can't change a true value.
- Everyone in a trial gets one whole copy of a chromosome from each of their parents. At every place, it has
  what one of that parent's two copies has there. No two unknown parents pass on the same DNA.
- The step that mixes a parent's two copies changes between them at exactly the switches that were drawn.
  That every child's copy is mixed so, how often switches fall, and that either copy is as likely to come
  first are only tested.
- Comparing two people's copies of a chromosome finds exactly the segments and lengths that a look at
  every single place would. A segment counts whole if it's at least as long as the least segment, and
  otherwise not at all. That a trial compares the right two people, uses your `--min-segment` and adds up
  the chromosomes is only tested.
- A parent and child share each chromosome that's long enough to count as one whole segment, and nothing
  else, however else they're related. Which rows then have an error of 0 is only tested.

These are proved about the report:
- A total is counted in just the band that it's in, or the higher one if it's on a cut. That every trial's
  total is counted is only tested.
- A table has a row for each of the eight usual estimates, then each percentile, and then each band. A row
  shows its value if its standard error is within `--max-error`, and otherwise says `withheld`.
- Sampling never asks for more trials than `--max-trials`. It only ends sooner after a whole batch, and
  with no row to withhold. That it ends after the first such batch is only tested.
- If the inputs are accepted and the output can be written, the exit code is 3 if any table withholds an
  estimate, and otherwise 0. That every pair gets a report is only tested.
- Each report is printed whole, and the output's buffer is written out, before the next pair's trials start.
  That a file or a pipe then has it after a signal is only tested, and so is exit code 101.
- No warning comes with a refusal, or after a pair has been compared. Which warnings a file gets is only
  tested.

The compiler checks that the estimates can't depend on the clock or the system's random numbers.
Before it shows a loop, the program checks that the loop is really in the tree. That it then prints the
right names is only tested, on generated files.

The tests also cover:
- The gene drop as a whole, against the textbook's values for well-known relatives, and against an
  exact model on generated trees, including inbred ones.
- That a seed gives the same output again, on one core or several, and that no trial is run twice.
- That the three options for a DNA test don't change what's inherited.
- That reports without those options or `--centimorgans` are as they were before each was added, unless the
  pair has a remote ancestor whose parent is named.
- That leaving out remote ancestors' parents changes no true value, by the exact model on generated trees of
  seven people, and that cousins get the same report with 768 people in their tree as with 196,608.
- That a length is rounded to the same billionth of a morgan in either unit, on generated lengths and
  ones that are halfway between two. That in cM just the lengths and their errors are 100 times as large.
- That a least segment or a cut is accepted or refused by the number that's written, on generated lengths
  of either sign from 1e-1000 to 1e1000.
- That a percentile is the total that its definition gives, on generated totals.
- That a parent who's named is never read as unknown, wherever a `#` is on the line.
- That a stand-in for an unknown parent gets its warning, and that the report and the exit code are what
  they'd be with any other name, on generated trees.
- That control characters in names are made harmless, in reports, refusals and warnings.
- The size of the floor under each estimate's standard error, which NOTES.md gives, and that it allows
  for whatever one switch can change in a small generated tree.
- That a standard error is 0 just where the value is certain, and that the value is then right, on
  small generated trees.
- That the standard errors are honest, by comparing the estimates with the true values:
  - Over 300 seeds, each of the eight misses by as much as its error says. This covers half siblings,
    full siblings, double first cousins and an inbred uncle, on one to three chromosomes.
  - Where an outcome is rare, each misses by more than three errors for at most 2% of 400 seeds. This
    covers seven cases, from half siblings to half fifth cousins, at 100 to 1,000 trials, and two with
    long inbred lines, where a run that's 1,000 times as long stands in for the exact answer.
  - With the three options, that 2% holds for every row, and a percentile misses by one, two or three
    errors no more often than on a bell curve. This covers percentiles from 0.1 to 99.9 in six cases
    with ties, gaps and thin tails, where a run of 100,000 trials stands in for the exact answer.

**Where the check of the errors stops.** It has no chromosome over 3 morgans, no more than three
chromosomes and no run of over 9,000 trials, so it doesn't cover a whole human genome. For a rare
outcome it only looks for errors that are too small, and the floor often makes them too large. It also
leaves out rare outcomes in runs that the error limit ends early. A bell curve would miss by three
errors for 0.3% of seeds, but if an outcome is expected only 20 or 30 times in all the trials, about 2%
do, usually by being too low. For very distant or very inbred relatives, run more trials.
