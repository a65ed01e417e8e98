# Reviews

## 2027-01-06, at 800fe73
I found no wrong estimate, panic or missed loop. I found one slow case, and one trifle.

### Bugs, worst first
**1. A tree with several generations of ancestors takes minutes to give what a small one gives in seconds.**
This is README.md's first example, with the two first cousins' ancestors filled in for eight generations,
as a family historian or a breeder might have them. It has 768 people, and nobody is inbred.

    up() { if [ $2 = 0 ]; then echo $1; else echo $1 $1f $1m; up $1f $(($2-1)); up $1m $(($2-1)); fi; }
    { printf 'cleo carl ann\ndan bob dora\nann george greta\nbob george greta\n'
      up carl 7; up dora 7; up george 6; up greta 6; } > tmp/deep.txt
    tmp/main tmp/deep.txt examples/human.txt cleo dan --seed 1 --max-error 0.01

- Right: an answer in a few seconds. The added ancestors don't relate the two in any new way, so the true
  values are those of plain first cousins, which take 1.9 s with examples/family.txt.
- Seen: 3 min 12 s on four cores, with nothing printed meanwhile. The number of trials was about the same
  (285,000), and the fraction and the number of segments agreed within their errors. The time doubles with
  each generation: 13 s for four (48 people), 26 s for five and 50 s for six. Neither README.md nor
  NOTES.md warns of it.
- A faster run may not give a seed's old digits, which rules 11 and 13 in NOTES.md ask for. If the two
  conflict, the owner has to choose.

**2. A trifle: lengths with extreme exponents don't get what NOTES.md says.** Add these to any good command:
- `--min-segment -1e-400` should get exit code 2, since a negative length "is refused however small it
  is". It's taken as 0, with exit code 0.
- `--min-segment 1e999` or `--bands 1e999` should get exit code 1, as too long "however large it is".
  Each gets exit code 2, and the first is told that it "has to be a number".

### For the owner to decide
These are documented, and look deliberate.
- **With `--centimorgans`, no one `--max-error` suits every row.** For `eve finn --seed 1 --centimorgans
  --min-segment 7`, the first example's limit of 0.01 runs a million trials and still withholds the total
  length. README.md's limit of 2 can never withhold a chance or a fraction, however uncertain. So `gus iris`
  with that limit and `--bands 200,220` stops at 1,000 trials, and shows a band's chance as 0.0000 with an
  error of 0.0030. That's honest, but of no use for working out odds as README.md does.
- **A rare outcome misses by three errors more often than a student would expect.** For fourth cousins on
  one chromosome of 1 morgan, the number of segments did so for 15 of 1,000 seeds at 500 trials, and for 11
  at 1,000 trials. A bell curve gives 3. That's within README.md's 2%, but the report gives no hint of it.

### What I tried
- A simulator of my own, by another method, on 300 random trees of up to 16 people, with least
  segments, percentiles and cuts, some exactly a chromosome's length. All 1,148 exact values agreed, and
  0.4% of the 1,939 others missed by three errors. Shuffled lines gave the same report, and cM the same values.
- Where README.md says that its check of the errors stops: siblings and third, sixth and eighth cousins on a
  human genome, rare outcomes in runs that the error limit ends, and 20 generations of sibling mating. Over
  200 seeds each, no row missed by three errors more than twice. A percentile at a gap's edge was withheld.
- Odd spellings and the edges of each option in both units, repeated options, extreme seeds, and one core.
- Files with mixed line ends, byte order marks, UTF-16, commas, `0` for a parent, `#` and control characters.
  Files that were cut short, doubled, swapped, linked or piped, a full output device, and loops of one to a
  million people.
- A million people in a line (1 s), 4,950 unrelated pairs in a tree of 100,000 (6 s), a parent and child on a
  million morgans, and a million trials with 999 percentiles and 3,545 cuts (9 s).

## 2027-01-06, at f8d3a16
A second look at the same code, so the findings above still stand. I found no wrong estimate or panic, and
one small bug.

### Bugs, worst first
**1. Finished reports are lost if a run is stopped while its output goes to a file or a pipe.**
This compares ten pairs, which takes 43 s on four cores. `timeout` stands in for Ctrl-C after 15 s.

    timeout -s INT 15 tmp/main examples/family.txt examples/human.txt ann bob cleo dan eve \
        --seed 1 --max-error 0.005 > tmp/out.txt

- Right: the file has the four tables that were finished, as a terminal does by then. No document promises
  it, but a student who stops at a slow pair would expect to keep the earlier ones.
- Seen: the file is empty. It's the same with TERM or HUP, and with `| tee tmp/out.txt`, which also shows
  nothing meanwhile. With all twelve people in that tree and a limit of 0.01, the file only grew about
  8 KB at a time, at 11, 30, 49 and 56 s.
- Only time is lost, since the same seed gives those tables again. A run that ends by itself loses nothing.

### For the owner to decide
These follow README.md's rules, but each can mislead with no warning.
- **A placeholder for a parent makes strangers related.** With the lines `a unknown m`, `b unknown n`, `m`
  and `n`, the refusal says that "the parent unknown has no line of their own", and suggests `?`. Add the
  line `unknown` instead, and a and b are half siblings, who share 0.25. A line `0` is accepted too.
- **A chromosome named `#1` is a comment.** With that one change to examples/human.txt, a parent and child
  share exactly 32.59 morgans, and not 35.45. In the tree, a parent named `#1` is refused.

### What I tried
- Runs of 16 to 38 million trials, where a small bias would show, against formulas for half siblings and a
  grandparent, with and without a least segment. All 24 values were within 1.5 errors.
- Genomes beyond README.md's check of the errors: a chromosome of 20 or 200 morgans, 500 short ones, one long
  among 100 short, and least segments that make sharing rare. For half siblings, the fraction, number, total
  and mean length each missed by three errors for at most 3 of 500 seeds.
- Whether different seeds give independent runs. They did for 1,000 seeds spaced by 1, 2^32 or 2^53. Some far
  apart give nearly the same report, such as 1 and 8709371129873690709, but I had to construct those.
- Names like options or numbers, in other scripts, with Unicode spaces or direction marks, and of 100,000
  letters. Chromosome files with a heading, a total, a decimal comma and lengths at the warning's edge.
- A tree that's emptied during a run, one from a pipe that stalls for 35 s, and a report given as either file.
- A closed herd of 100 over 20 generations (12 s for 6,000 trials), and 100,000 chromosomes (11 s for 1,000).
  At 20 million trials, percentiles took 16 MB for each million, as NOTES.md says.
