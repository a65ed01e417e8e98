// Which rows have a standard error of 0, and what they say.
import server/scenarios { CommandResult }
import ../main { father_and_son, human_chromosomes, inbred_tree, kinship, short_chromosomes }

with scenarios

test "unrelated people share exactly nothing" {
  expect kinship("dad mom --seed 1 --max-error 1e-9") == CommandResult {
    stdout: "dad and mom aren't related in this tree, so they share exactly nothing.\n",
  }
}

test "what an inbred child is certain to share with a parent is exact" {
  stdout = """
    a and k, from 1,000 trials
                                  estimate     standard error
    Fraction of DNA shared        0.62520      0.00069
      standard deviation          0.02195      0.00050
    Number of shared segments     22           0
      standard deviation          0            0
    Their total length (morgans)  35.45        0
      standard deviation          0            0
    Their mean length (morgans)   1.611363636  0
    Chance of sharing any DNA     1            0

    """

  expect kinship("a k --seed 1 --max-error 0.001", inbred_tree, human_chromosomes)
    == CommandResult { stdout }
}

test "nothing is exact for a grandparent, even through both parents" {
  stdout = """
    g and k, from 1,000 trials
                                  estimate  standard error
    Fraction of DNA shared        0.4290    0.0051
      standard deviation          0.1623    0.0035
    Number of shared segments     2.256     0.024
      standard deviation          0.773     0.021
    Their total length (morgans)  1.108     0.011
      standard deviation          0.3564    0.0078
    Their mean length (morgans)   0.4913    0.0068
    Chance of sharing any DNA     0.9970    0.0030

    """

  expect kinship("g k --seed 1 --max-error 0.05", inbred_tree, short_chromosomes)
    == CommandResult { stdout }
}

test "a chromosome that's shorter than the least segment drops out for a parent" {
  stdout = """
    ann and dad, from 1,000 trials, counting segments of at least 2 morgans
                                  estimate  standard error
    Fraction of DNA shared        0.4       0
      standard deviation          0         0
    Number of shared segments     1         0
      standard deviation          0         0
    Their total length (morgans)  2         0
      standard deviation          0         0
    Their mean length (morgans)   2         0
    Chance of sharing any DNA     1         0

    """

  expect kinship("ann dad --seed 1 --max-error 0.01 --min-segment 2.0") == CommandResult { stdout }
}

test "the percentiles and the bands are exact for a parent and child" {
  stdout = """
    dad and son, from 1,000 trials, counting segments of at least 0.5 morgans
                                      estimate  standard error
    Fraction of DNA shared            0.4       0
      standard deviation              0         0
    Number of shared segments         2         0
      standard deviation              0         0
    Their total length (morgans)      2         0
      standard deviation              0         0
    Their mean length (morgans)       1         0
    Chance of sharing any DNA         1         0
    Total at percentile 2.5           2         0
    Total at percentile 50            2         0
    Chance of a total below 1         0         0
    Chance of a total from 1 to 2     0         0
    Chance of a total from 2 to 2.5   1         0
    Chance of a total of 2.5 or more  0         0

    """

  options = "--min-segment 0.50 --bands 1,2.0,2.5 --percentiles 2.5,50"
  lengths = "1 1.5\n2 0.5\n3 0.499999999\n4 0.000000001\n"
  expect kinship("dad son --seed 1 --max-error 0.01 {options}", father_and_son, lengths)
    == CommandResult { stdout }
}

test "the percentiles and the bands are exact for an inbred child too" {
  stdout = """
    k and a, from 1,000 trials, counting segments of at least 1 morgans
                                    estimate  standard error
    Fraction of DNA shared          0.5010    0.0030
      standard deviation            0.0956    0.0022
    Number of shared segments       1         0
      standard deviation            0         0
    Their total length (morgans)    1         0
      standard deviation            0         0
    Their mean length (morgans)     1         0
    Chance of sharing any DNA       1         0
    Total at percentile 0.1         1         0
    Total at percentile 99.9        1         0
    Chance of a total below 1       0         0
    Chance of a total of 1 or more  1         0

    """

  options = "--min-segment 1 --percentiles 0.1,99.9 --bands 1"
  expect kinship("k a --seed 1 --max-error 0.05 {options}", inbred_tree, "1 1\n2 0.25\n")
    == CommandResult { stdout }
}

test "what a parent and child share is exact in centimorgans too" {
  stdout = """
    dad and son, from 1,000 trials, counting segments of at least 7 cM
                                               estimate      standard error
    Fraction of DNA shared                     0.484234234   0
      standard deviation                       0             0
    Number of shared segments                  3             0
      standard deviation                       0             0
    Their total length (cM)                    215           0
      standard deviation                       0             0
    Their mean length (cM)                     71.666666667  0
    Chance of sharing any DNA                  1             0
    Total at percentile 2.5                    215           0
    Total at percentile 50                     215           0
    Chance of a total below 57                 0             0
    Chance of a total from 57 to 215           0             0
    Chance of a total from 215 to 215.0000001  1             0
    Chance of a total of 215.0000001 or more   0             0

    """

  options = "--centimorgans --min-segment 7.0 --percentiles 2.5,50 --bands 57,215,215.0000001"
  lengths = "1 1.5\n2 0.07\n3 0.069999999\n4 0.58\n"
  expect kinship("dad son --seed 1 --max-error 0.01 {options}", father_and_son, lengths)
    == CommandResult { stdout }
}

test "a band that's impossible for fourth cousins still has an error" {
  stdout = """
    a4 and b4, from 1,000 trials, counting segments of at least 0.07 morgans
                                         estimate  standard error
    Fraction of DNA shared               0.00169   0.00012
      standard deviation                 0.00246   0.00031
    Number of shared segments            0.735     0.031
      standard deviation                 0.970     0.038
    Their total length (morgans)         0.1196    0.0086
      standard deviation                 0.175     0.022
    Their mean length (morgans)          0.1627    0.0046
    Chance of sharing any DNA            0.481     0.016
    Chance of a total below 0.05         0.519     0.016
    Chance of a total from 0.05 to 0.07  0.0000    0.0030
    Chance of a total from 0.07 to 0.3   0.341     0.015
    Chance of a total of 0.3 or more     0.140     0.011

    """

  var tree = "g\nh\na0 g h\nb0 g h\n"
  for n in 0..4 { tree.add("a{n + 1} a{n} ?\nb{n + 1} b{n} ?\n") }

  options = "--min-segment 0.07 --bands 0.05,0.07,0.3"
  expect kinship("a4 b4 --seed 1 --max-error 0.05 {options}", tree, human_chromosomes)
    == CommandResult { stdout }
}
