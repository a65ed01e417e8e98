# kinship

How much DNA should two relatives share, and how widely can that vary? `kinship` is a terminal command
that answers this for genetics students, from a fictional or deidentified family tree and the lengths of
the chromosomes. It runs trials called gene drops. In each one the earliest ancestors get uniquely labeled
chromosomes, each child inherits a random patchwork of each parent's pair, and the two relatives are
compared. Every estimate comes with its standard error, and one that's too uncertain is withheld.

## Running it
`stet build` writes the program to tmp/main. Give it a tree, the chromosomes, the relatives' names, a random
seed and the largest standard error that you'll accept. This compares two first cousins:

    $ tmp/main examples/family.txt examples/human.txt cleo dan --seed 1 --max-error 0.01
    cleo and dan, from 287,000 trials
                                  estimate  standard error
    Fraction of DNA shared        0.125087  0.000040
      standard deviation          0.021537  0.000028
    Number of shared segments     40.9555   0.0100
      standard deviation          5.3496    0.0071
    Their total length (morgans)  8.8687    0.0029
      standard deviation          1.5270    0.0020
    Their mean length (morgans)   0.216545  0.000061
    Chance of sharing any DNA     1.000000  0.000010

- A **segment** is an unbroken stretch of a chromosome on which the two have DNA from the same source.
- The **fraction** counts both copies of each chromosome, so a parent and child share 0.5, or more if the
  child's parents are related.
- A **standard deviation** says how much the line above it varies from one real pair of such relatives to
  another.
- A **standard error** is the uncertainty from running only so many trials. An error of 0 means that the
  value is exact, as a parent and child's number of segments is.

Trials run in batches of 1,000, until every standard error is within `--max-error` or `--max-trials` have
run (1,000,000 by default, and at least 100). The limit is in each estimate's own unit, so the number of
segments is usually the last to meet it. An estimate whose error is still above the limit is shown as
`withheld`. To see that, add `--max-trials 5000` to the example.

The same inputs and seed always give the same results. Name more than two relatives to get a report for each
pair. Each is written out as soon as it's finished, so if you stop a run you keep those reports.

The exit code is 0 if every estimate is shown, 1 if an input is refused, 2 for a wrong command line or a
file that can't be read, 3 if an estimate is withheld, and 101 if the report can't be written.

## The files
Both are UTF-8 text, with spaces or tabs between words, and examples/ has one of each. A word that begins
with `#` starts a comment, so a name can't begin with `#`.

**The tree** has a line `NAME FATHER MOTHER` for each person, in any order. Every named parent needs a line
too. Write `?` for an unknown parent, or the name alone if both are unknown. Each unknown parent is a
different person, who's related to nobody else, so full siblings need both their parents named.

A comment in the place of a father or a mother needs a space after its `#`. So `ann # eldest` and
`ann dad mum #eldest` are accepted, but `ann #1 #2` and `ann #eldest` are refused. The whole tree is checked,
whoever you compare, and one that makes anyone their own ancestor is refused, with the loop:

    kinship: tree.txt: a is their own ancestor: a is a child of b, who is a child of a

**The chromosomes** have a line `NAME LENGTH` each. The length is in morgans, which is the average number of
switches between the pair in a generation. If you have centimorgans (cM), divide them by 100.

Three things are probably mistakes. Each gets a warning on standard error before the trials start, and is
then used as it's written, since you may mean it. The names may be in any mix of capitals and small letters.
- Someone named `0`, `-`, `NA` or `unknown` is a parent of two or more people anywhere in the tree. Only `?`
  means unknown, so those children are related. No other stand-in for an unknown parent is noticed.
- A chromosome is longer than 20 morgans.
- A chromosome is named X, Y, chrX or chrY.

## Comparing with a DNA test
These three options work alone or together. They never change what's inherited in a seed's trials, though
they can change how many trials are needed.

- `--min-segment 0.07` leaves every shorter segment out of every row, as a test does. A segment is judged by
  its whole length, and the fraction is still out of the whole genome. A trial's **total** adds up the
  segments that count.
- `--percentiles 5,50,95` adds a row for each number. It gives the smallest of the trials' totals that at
  least that percentage of them don't exceed, including those that share nothing. The numbers have to rise,
  and be from 0.1 to 99.9 in whole tenths. One that's near either end needs many trials.
- `--bands 0.8,1` cuts the totals at these lengths, and adds a row for the chance of each band. A total
  that's exactly on a cut is in the higher band. The lengths have to rise, and be above 0.

A least segment that's longer than every chromosome, or a cut above the genome's length, is refused.

These lengths are in morgans, but a test talks in centimorgans. Add the option `--centimorgans` anywhere on
the command line, and `--min-segment` and `--bands` are read in cM, and every length in the report is shown
in cM, with its error. That makes `--max-error` 100 times as strict for the lengths, so raise it to suit:
`--max-error 2` asks for their errors to be within 2 cM. The chromosome file is still in morgans.

Say that a test ignores segments under 7 cM, and finds a total of about 90 cM. Are the two second
cousins, like Eve and Finn, or third cousins, like Gus and Iris? Put a band around the total:

    $ tmp/main examples/family.txt examples/human.txt eve finn --seed 1 --max-error 2 \
        --centimorgans --min-segment 7 --percentiles 5,50,95 --bands 80,100
    eve and finn, from 15,000 trials, counting segments of at least 7 cM
                                      estimate  standard error
    Fraction of DNA shared            0.028716  0.000094
      standard deviation              0.011573  0.000072
    Number of shared segments         9.269     0.026
      standard deviation              3.228     0.019
    Their total length (cM)           203.60    0.67
      standard deviation              82.06     0.51
    Their mean length (cM)            21.964    0.040
    Chance of sharing any DNA         0.99973   0.00020
    Total at percentile 5             80.7      1.3
    Total at percentile 50            197.1     1.0
    Total at percentile 95            349.6     1.9
    Chance of a total below 80        0.0484    0.0018
    Chance of a total from 80 to 100  0.0417    0.0016
    Chance of a total of 100 or more  0.9099    0.0023

    $ tmp/main examples/family.txt examples/human.txt gus iris --seed 1 --max-error 2 \
        --centimorgans --min-segment 7 --percentiles 5,50,95 --bands 80,100
    gus and iris, from 5,000 trials, counting segments of at least 7 cM
                                      estimate  standard error
    Fraction of DNA shared            0.006784  0.000075
      standard deviation              0.005317  0.000069
    Number of shared segments         2.591     0.025
      standard deviation              1.794     0.021
    Their total length (cM)           48.10     0.53
      standard deviation              37.70     0.49
    Their mean length (cM)            18.564    0.100
    Chance of sharing any DNA         0.9020    0.0042
    Total at percentile 5             0.00      0.17
    Total at percentile 50            41.17     0.69
    Total at percentile 95            122.1     1.9
    Chance of a total below 80        0.8202    0.0054
    Chance of a total from 80 to 100  0.0816    0.0039
    Chance of a total of 100 or more  0.0982    0.0042

The total fits either relationship, since 90 is between percentiles 5 and 95 for both. But about 8% of
third cousins have a total from 80 to 100, and about 4% of second cousins do. So if the two were equally
likely before the test, the odds are now about 2 to 1 on third cousins.

## Limits
- Switches are independent of each other and the same in both sexes, so X and Y aren't modeled.
- A tree may be as deep as you like, but a deep tree whose lines join far back is slow. Each trial goes
  through all of the pair's ancestors, however far back they are, except that it stops at a remote one.
- For a given pair, an ancestor is **remote** if they and all of their own ancestors each have just one child
  among the pair and the pair's ancestors, and none of them is one of the pair. A remote ancestor's parents can't
  change any true value, so the report is just what it would be if those parents were unknown, and takes about
  as long.
- Percentiles need every trial's total, which takes about 16 MB for each million trials.

## What's proved, and what's only tested
**That an estimate and its standard error are right is only tested.** The proofs cover single steps of a run,
and none of them rules out a crash or an endless run. These steps are proved:

- No accepted tree makes anyone their own ancestor.
- Given a right list of a pair's ancestors, the trials take just the remote ancestors' parents as unknown, and
  two people with an ancestor in common are never called unrelated.
- Everyone in a trial gets one whole copy of a chromosome from each parent, and at every place it has what one
  of that parent's two copies has. No two unknown parents pass on the same DNA.
- Comparing two people's copies of a chromosome finds just the segments that a look at every place would.
- A parent and child share each chromosome that's long enough to count, as one whole segment.
- A total is counted in just the band that it's in.
- A row shows its value if its error is within `--max-error`, and otherwise says `withheld`. Sampling never
  asks for more trials than `--max-trials`, and only ends sooner if there's no row to withhold.
- If the inputs are accepted and the output can be written, the exit code is 3 if a row is withheld, and
  otherwise 0.
- The program writes each report out before the next pair's trials start, and no warning comes with a refusal.

A loop is checked against the tree each time that one is shown. Take everything else as only tested. That
includes reading the inputs, listing a pair's ancestors, where the switches fall, that a trial compares the
right people with your options, adding up the results, and rounding and printing them. It also includes that a
seed gives the same output on any number of cores, and that a remote ancestor's parents make no difference.

The tests compare the gene drop with the textbook's values for well-known relatives, and with an exact model
on small generated trees, including inbred ones. They check the standard errors over 300 or 400 seeds, against
that model or a much longer run. In five cases of close relatives, each of the eight usual estimates misses by
as much as its error says. In fifteen cases with rare outcomes, or with percentiles and bands, at most 2% of
seeds miss by more than three errors.

**Where the check of the errors stops.** It has no chromosome over 3 morgans, no more than three chromosomes
and no run of over 9,000 trials, so it doesn't cover a whole human genome. For a rare outcome it only looks
for errors that are too small, and they're often too large, since they allow for an outcome that hasn't come
up yet. It also leaves out rare outcomes in runs that the error limit ends early. A bell curve would miss by
three errors for 0.3% of seeds, but if an outcome is expected only 20 or 30 times in all the trials, about 2%
do, usually by being too low. For very distant or very inbred relatives, run more trials.
