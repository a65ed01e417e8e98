// The options for comparing with a DNA test, in morgans and then with --centimorgans.
import server/scenarios { CommandResult }
import ../main { ann_and_bob, human_chromosomes, kinship, rows_of, run_line, short_chromosomes }

with scenarios

test "a least segment that rounds to 0 changes nothing" {
  length = each("0", "0.0000000004", "-0", "-0.00e-400", "-0E999", "1e-400")
  command = "ann bo dad mom --seed 1 --max-error 0.05"
  expect kinship("{command} --min-segment {length}") == kinship(command)
}

test "percentiles and bands don't change the first eight rows" {
  options = each("--percentiles 5,50", "--bands 1,2", "--bands 1 --percentiles 50.00")
  command = "ann bo --seed 3 --max-error 0.01 --max-trials 2500"
  expect rows_of(kinship("{command} {options}").stdout)[..8] == rows_of(kinship(command).stdout)
}

test "a whole chromosome can be exactly the least segment, and exactly on a cut" {
  stdout = """
    ann and bob, from 1,000 trials, counting segments of at least 0.5 morgans
                                       estimate  standard error
    Fraction of DNA shared             0.3421    0.0077
      standard deviation               0.2426    0.0043
    Number of shared segments          1.066     0.022
      standard deviation               0.691     0.011
    Their total length (morgans)       0.726     0.015
      standard deviation               0.4811    0.0076
    Their mean length (morgans)        0.6813    0.0053
    Chance of sharing any DNA          0.792     0.013
    Chance of a total below 0.5        0.208     0.013
    Chance of a total from 0.5 to 1.5  0.696     0.015
    Chance of a total of 1.5 or more   0.0960    0.0093

    """

  options = "--min-segment 0.5 --bands 0.5,1.5"
  expect kinship("ann bob --seed 2 --max-error 0.05 {options}", ann_and_bob, short_chromosomes)
    == CommandResult { stdout }
}

const cousins_tree = "g\nh\na0 g h\nb0 g h\na1 a0 ?\nb1 b0 ?\na2 a1 ?\nb2 b1 ?\na3 a2 ?\nb3 b2 ?\n"

test "--centimorgans alone changes the lengths and their labels" {
  stdout = """
    a1 and b1, from 100 trials
                               estimate  standard error
    Fraction of DNA shared     0.1234    0.0021
      standard deviation       0.0210    0.0013
    Number of shared segments  40.32     0.50
      standard deviation       5.05      0.40
    Their total length (cM)    875       15
      standard deviation       148.8     8.9
    Their mean length (cM)     21.69     0.34
    Chance of sharing any DNA  1.000     0.030

    """

  options = "--centimorgans --seed 3 --max-error 50 --max-trials 100"
  expect kinship("a1 b1 {options}", cousins_tree, human_chromosomes) == CommandResult { stdout }
}

test "third cousins can be compared with a test in its own unit" {
  stdout = """
    a3 and b3, from 1,000 trials, counting segments of at least 7 cM
                                      estimate  standard error
    Fraction of DNA shared            0.00701   0.00017
      standard deviation              0.00540   0.00015
    Number of shared segments         2.650     0.056
      standard deviation              1.764     0.048
    Their total length (cM)           49.7      1.2
      standard deviation              38.3      1.1
    Their mean length (cM)            18.77     0.22
    Chance of sharing any DNA         0.9230    0.0084
    Chance of a total below 80        0.800     0.013
    Chance of a total from 80 to 100  0.0850    0.0088
    Chance of a total of 100 or more  0.115     0.010

    """

  options = "--min-segment 7 --bands 80,100 --centimorgans"
  expect kinship("a3 b3 --seed 1 --max-error 5 {options}", cousins_tree, human_chromosomes)
    == CommandResult { stdout }
}

test "all of the options work together" {
  stdout = """
    a1 and b1, from 44,000 trials, counting segments of at least 7 cM
                                      estimate  standard error
    Fraction of DNA shared            0.11981   0.00032
      standard deviation              0.06705   0.00023
    Number of shared segments         3.0662    0.0068
      standard deviation              1.4284    0.0048
    Their total length (cM)           83.87     0.22
      standard deviation              46.94     0.16
    Their mean length (cM)            27.352    0.053
    Chance of sharing any DNA         0.97730   0.00071
    Total at percentile 2.5           7.6       1.9
    Total at percentile 50            79.57     0.32
    Total at percentile 95            168.18    0.65
    Chance of a total below 100       0.6570    0.0023
    Chance of a total of 100 or more  0.3430    0.0023

    """

  options = "--centimorgans --min-segment 7 --percentiles 2.5,50,95 --bands 100"
  expect kinship("a1 b1 --seed 6 --max-error 2 {options}", cousins_tree, "1 2\n2 1\n3 0.5\n")
    == CommandResult { stdout }
}

test "a whole chromosome can be exactly the least segment and on a cut, in centimorgans" {
  stdout = """
    ann and bob, from 1,000 trials, counting segments of at least 50 cM
                                      estimate  standard error
    Fraction of DNA shared            0.3421    0.0077
      standard deviation              0.2426    0.0043
    Number of shared segments         1.066     0.022
      standard deviation              0.691     0.011
    Their total length (cM)           72.6      1.5
      standard deviation              48.11     0.76
    Their mean length (cM)            68.13     0.53
    Chance of sharing any DNA         0.792     0.013
    Chance of a total below 50        0.208     0.013
    Chance of a total from 50 to 150  0.696     0.015
    Chance of a total of 150 or more  0.0960    0.0093

    """

  options = "--min-segment 50 --centimorgans --bands 50,150"
  expect kinship("ann bob --seed 2 --max-error 4 {options}", ann_and_bob, short_chromosomes)
    == CommandResult { stdout }
}

test "either unit gives the same segments and bands, even halfway between two billionths" {
  // The second chromosome is often shared whole, so a billionth either way would show.
  (morgans, centimorgans) = each(
    ("0.07", "7"),
    ("0.0699999995", "6.99999995"),
    ("0.0700000005", "7.00000005"),
    ("0.070000001", "7.0000001"),
  )

  lengths = "1 1\n2 0.07\n"
  command = "ann bo --seed 1 --max-error 100"
  for option in ["--min-segment", "--bands"] {
    before = rows_of(kinship("{command} {option} {morgans}", lengths: lengths).stdout)
    after =
      rows_of(kinship("{command} {option} {centimorgans} --centimorgans", lengths: lengths).stdout)
    expect after[..4] == before[..4] and after[7..] == before[7..]
  }
}

test "--centimorgans works wherever it stands" {
  (start, options) = ("ann bo --seed 1 --max-error 5", "--min-segment 7 --bands 80,100")
  last = kinship("{start} {options} --centimorgans")
  expect last.exit_code == 0 and last.stdout.contains("at least 7 cM\n")
  expect run_line("--centimorgans tree lengths {start} {options}") == last
  expect kinship("--centimorgans {start} {options}") == last
  expect kinship("{start} --bands 80,100 --centimorgans --min-segment 7") == last
}

test "--help describes --centimorgans" {
  expect run_line("--help").stdout
    .lines()
    .any(line => line.trim().starts_with("--centimorgans") and line.contains("cM"))
}

const example_tree: Str = embed "../../examples/family.txt"
const example_chromosomes: Str = embed "../../examples/human.txt"

test "README.md's example weighs a total of 90 cM between second and third cousins" {
  (names, values) = each(
    ("eve finn", [80.7, 197.1, 349.6, 0.0484, 0.0417, 0.9099]),
    ("gus iris", [0.0, 41.17, 122.1, 0.8202, 0.0816, 0.0982]),
  )

  set_time_limit(120s)
  options = "--centimorgans --min-segment 7 --percentiles 5,50,95 --bands 80,100"
  run = kinship("{names} --seed 1 --max-error 2 {options}", example_tree, example_chromosomes)
  expect run.exit_code == 0 and rows_of(run.stdout)[8..].filter_map(row => row.value) == values
}

test "README.md's example can be asked in morgans too" {
  (names, values) = each(
    ("eve finn", [0.8123, 1.9688, 3.503, 0.0478, 0.0425, 0.9097]),
    ("gus iris", [0.0, 0.4186, 1.218, 0.8169, 0.0814, 0.1017]),
  )

  set_time_limit(120s)
  options = "--min-segment 0.07 --percentiles 5,50,95 --bands 0.8,1"
  run = kinship("{names} --seed 1 --max-error 0.02 {options}", example_tree, example_chromosomes)
  expect run.exit_code == 0 and rows_of(run.stdout)[8..].filter_map(row => row.value) == values
}
