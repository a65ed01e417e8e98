# Reviews

## 2027-01-06, at 800fe73
I found no wrong estimate, panic or missed loop. I found one slow case, and one trifle.

### Bugs, worst first
**1. A tree with several generations of ancestors takes minutes to give what a small one gives in seconds.**
This is README.md's first example, with the two first cousins' ancestors filled in for eight generations,
as a family historian or a breeder might have them. It has 768 people, and nobody is inbred.

    up() { if [ $2 = 0 ]; then echo $1; else echo $1 $1f $1m; up $1f $(($2-1)); up $1m $(($2-1)); fi; }
    { printf 'cleo carl ann\ndan bob dora\nann george greta\nbob george greta\n'
      up carl 7; up dora 7; up george 6; up greta 6; } > tmp/deep.txt
    tmp/main tmp/deep.txt examples/human.txt cleo dan --seed 1 --max-error 0.01

- Right: an answer in a few seconds. The added ancestors don't relate the two in any new way, so the true
  values are those of plain first cousins, which take 1.9 s with examples/family.txt.
- Seen: 3 min 12 s on four cores, with nothing printed meanwhile. The number of trials was about the same
  (285,000), and the fraction and the number of segments agreed within their errors. The time doubles with
  each generation: 13 s for four (48 people), 26 s for five and 50 s for six. Neither README.md nor
  NOTES.md warns of it.
- A faster run may not give a seed's old digits, which rules 11 and 13 in NOTES.md ask for. If the two
  conflict, the owner has to choose.

**2. A trifle: lengths with extreme exponents don't get what NOTES.md says.** Add these to any good command:
- `--min-segment -1e-400` should get exit code 2, since a negative length "is refused however small it
  is". It's taken as 0, with exit code 0.
- `--min-segment 1e999` or `--bands 1e999` should get exit code 1, as too long "however large it is".
  Each gets exit code 2, and the first is told that it "has to be a number".

### For the owner to decide
These are documented, and look deliberate.
- **With `--centimorgans`, no one `--max-error` suits every row.** For `eve finn --seed 1 --centimorgans
  --min-segment 7`, the first example's limit of 0.01 runs a million trials and still withholds the total
  length. README.md's limit of 2 can never withhold a chance or a fraction, however uncertain. So `gus iris`
  with that limit and `--bands 200,220` stops at 1,000 trials, and shows a band's chance as 0.0000 with an
  error of 0.0030. That's honest, but of no use for working out odds as README.md does.
- **A rare outcome misses by three errors more often than a student would expect.** For fourth cousins on
  one chromosome of 1 morgan, the number of segments did so for 15 of 1,000 seeds at 500 trials, and for 11
  at 1,000 trials. A bell curve gives 3. That's within README.md's 2%, but the report gives no hint of it.

### What I tried
- A simulator of my own, by another method, on 300 random trees of up to 16 people, with least
  segments, percentiles and cuts, some exactly a chromosome's length. All 1,148 exact values agreed, and
  0.4% of the 1,939 others missed by three errors. Shuffled lines gave the same report, and cM the same values.
- Where README.md says that its check of the errors stops: siblings and third, sixth and eighth cousins on a
  human genome, rare outcomes in runs that the error limit ends, and 20 generations of sibling mating. Over
  200 seeds each, no row missed by three errors more than twice. A percentile at a gap's edge was withheld.
- Odd spellings and the edges of each option in both units, repeated options, extreme seeds, and one core.
- Files with mixed line ends, byte order marks, UTF-16, commas, `0` for a parent, `#` and control characters.
  Files that were cut short, doubled, swapped, linked or piped, a full output device, and loops of one to a
  million people.
- A million people in a line (1 s), 4,950 unrelated pairs in a tree of 100,000 (6 s), a parent and child on a
  million morgans, and a million trials with 999 percentiles and 3,545 cuts (9 s).
