// When the sampling ends, which estimates are then withheld, and the exit code that says so.
import server/scenarios
import ../main {
  ann_and_bob, chromosome_file, inbred_tree, kinship, rows_of, short_chromosomes, withheld,
}

with scenarios

// This also pins what seed 1 gives, so that a change can't quietly alter anyone's saved results.
test "an estimate that's too uncertain is withheld, and the others are shown" {
  stdout = """
    ann and bo, from 2,000 trials
                                  estimate  standard error
    Fraction of DNA shared        0.5015    0.0032
      standard deviation          0.1442    0.0021
    Number of shared segments     withheld  0.030
      standard deviation          withheld  0.022
    Their total length (morgans)  1.8818    0.0092
      standard deviation          0.4094    0.0063
    Their mean length (morgans)   0.4682    0.0048
    Chance of sharing any DNA     1.0000    0.0015

    """

  expect kinship("ann bo --seed 1 --max-error 0.01 --max-trials 2000") == withheld(stdout)
}

test "the fraction that an inbred child shares with a parent can still be withheld" {
  stdout = """
    kid and dad, from 100 trials
                                  estimate  standard error
    Fraction of DNA shared        withheld  0.010
      standard deviation          withheld  0.0061
    Number of shared segments     2         0
      standard deviation          0         0
    Their total length (morgans)  1.5       0
      standard deviation          0         0
    Their mean length (morgans)   0.75      0
    Chance of sharing any DNA     1         0

    """

  tree = "dad\nmum\ngirl dad mum\nkid dad girl\n"
  expect kinship("kid dad --seed 1 --max-error 0.001 --max-trials 100", tree, short_chromosomes)
    == withheld(stdout)
}

test "the trials can run out partway through a batch, and withhold just the number of segments" {
  stdout = """
    a and b, from 2,345 trials
                                  estimate  standard error
    Fraction of DNA shared        0.5587    0.0031
      standard deviation          0.1504    0.0021
    Number of shared segments     withheld  0.019
      standard deviation          withheld  0.016
    Their total length (morgans)  1.2603    0.0050
      standard deviation          0.2432    0.0044
    Their mean length (morgans)   0.4486    0.0039
    Chance of sharing any DNA     1.0000    0.0013

    """

  tree = "g\nh\nx g h\ny g h\na x y\nb x y\n"
  expect kinship("a b --seed 8 --max-error 0.012 --max-trials 2345", tree, short_chromosomes)
    == withheld(stdout)
}

test "if distant cousins shared no segment, its mean length is withheld, with an unknown error" {
  stdout = """
    a12 and b12, from 1,500 trials
                                  estimate  standard error
    Fraction of DNA shared        0.0000    0.0010
      standard deviation          0.000     0.013
    Number of shared segments     0.0000    0.0020
      standard deviation          withheld  0.077
    Their total length (morgans)  0.0000    0.0020
      standard deviation          0.000     0.026
    Their mean length (morgans)   withheld  unknown
    Chance of sharing any DNA     0.0000    0.0020

    """

  var tree = "root\na0 root ?\nb0 root ?\n"
  for n in 0..12 { tree.add("a{n + 1} a{n} ?\nb{n + 1} b{n} ?\n") }

  expect kinship("a12 b12 --seed 7 --max-error 0.05 --max-trials 1500", tree, "1 1\n")
    == withheld(stdout)
}

test "the cells, the trials and the exit code agree, with the limit at each error" {
  // These differ in which estimates are the last to settle.
  lengths = each(chromosome_file, "1 0.01", "1 12")
  command = "ann bo --seed 1 --max-trials 1100 --max-error"
  first_batch = rows_of(kinship("{command} 100", lengths: lengths).stdout)
  for error in first_batch.filter_map(row => row.error) {
    // A printed error is within 5% of the real one, so these are just below and just above it.
    for limit in [error * 0.9, error * 1.1] {
      run = kinship("{command} {limit}", lengths: lengths)
      rows = rows_of(run.stdout)
      expect rows.size == 8
      expect rows.all(row => (row.value is not none) == (row.error is some(e) and e <= limit))
      if rows.any(row => row.value is none) {
        expect run.exit_code == 3 and run.stdout.contains("from 1,100 trials")
      } else {
        expect run.exit_code == 0 and run.stderr == ""
      }
    }
  }
}

test "a withheld estimate sets the exit code, whichever pair it's in" {
  names = each("ann bo dad", "ann dad bo", "dad ann bo")
  expect kinship("{names} --seed 1 --max-error 1e-9 --max-trials 100").exit_code == 3
}

test "the exit code is 0 if the last trial allowed brings every error within the limit" {
  expect kinship("ann bo --seed 1 --max-error 1 --max-trials 100").exit_code == 0
}

test "a million trials are the most that run, unless more are asked for" {
  set_time_limit(120s)
  expect kinship("a c --seed 1 --max-error 1e-9", "a b ?\nb c ?\nc\n", "1 0.001").stdout
    .starts_with("a and c, from 1,000,000 trials")
}

test "a band keeps the sampling going, and is withheld if the trials run out" {
  stdout = """
    g and k, from 1,000 trials
                                       estimate  standard error
    Fraction of DNA shared             0.4304    0.0084
      standard deviation               0.2657    0.0055
    Number of shared segments          0.889     0.013
      standard deviation               0.413     0.013
    Their total length (morgans)       0.2222    0.0037
      standard deviation               0.1174    0.0022
    Their mean length (morgans)        0.2499    0.0033
    Chance of sharing any DNA          0.853     0.011
    Chance of a total below 0.1        0.220     0.013
    Chance of a total from 0.1 to 0.3  0.167     0.012
    Chance of a total of 0.3 or more   withheld  0.015

    """

  command = "g k --seed 1 --max-error 0.0145 --min-segment 0 --bands 0.1,0.3"
  expect kinship("{command} --max-trials 1000", inbred_tree, "1 0.3\n") == withheld(stdout)
  longer = kinship(command, inbred_tree, "1 0.3\n")
  expect longer.exit_code == 0 and longer.stdout.starts_with("g and k, from 2,000 trials\n")
}

test "a percentile keeps the sampling going, and is withheld if the trials run out" {
  (tree, lengths) = ("a b ?\nb c ?\nc d ?\nd e ?\ne\n", "1 2\n2 2\n")
  command = "a e --seed 1 --max-error 0.1 --percentiles 50,99.9"
  short = kinship("{command} --max-trials 1000", tree, lengths)
  expect short.exit_code == 3 and rows_of(short.stdout).find_where(row => row.value is none) == 9
  longer = kinship(command, tree, lengths)
  expect longer.exit_code == 0 and rows_of(longer.stdout).count(row => row.value is not none) == 10
}

test "a withheld length shows its error in centimorgans" {
  stdout = """
    ann and bob, from 100 trials
                               estimate  standard error
    Fraction of DNA shared     withheld  0.018
      standard deviation       withheld  0.012
    Number of shared segments  withheld  0.11
      standard deviation       withheld  0.075
    Their total length (cM)    withheld  3.2
      standard deviation       withheld  2.3
    Their mean length (cM)     withheld  1.7
    Chance of sharing any DNA  withheld  0.030

    """

  options = "--max-trials 100 --centimorgans"
  expect kinship("ann bob --seed 2 --max-error 0.0001 {options}", ann_and_bob, short_chromosomes)
    == withheld(stdout)
}

test "a length's error is held to the limit as it's shown, in centimorgans" {
  command = "ann bo --seed 1 --max-error 0.5 --percentiles 50 --centimorgans"
  short = kinship("{command} --max-trials 100")
  expect short.exit_code == 3
  expect rows_of(short.stdout).map(row => row.value is none)
    == [false, false, false, false, true, true, true, false, true]
  longer = kinship(command)
  expect longer.exit_code == 0
  expect rows_of(longer.stdout).all(row => row.error is some(error) and error <= 0.5)
}
