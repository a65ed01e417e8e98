// Which pairs get a report, and what a report depends on.
import server/scenarios { CommandResult }
import ../main { controls, kinship, short_chromosomes, tree_file }

with scenarios

test "each pair gets the report that it would get alone" {
  options = "--seed 4 --max-error 0.05"
  reports = ["ann bo", "ann dad", "bo dad"].map(pair => kinship("{pair} {options}").stdout)
  expect kinship("ann bo dad {options}") == CommandResult { stdout: reports.join("\n") }
  expect kinship("ann bo --seed 5 --max-error 0.05").stdout != reports[0]
}

test "three relatives get a report for each pair, from a tree with CR LF and a byte order mark" {
  stdout = """
    ann and bob, from 3,000 trials
                                  estimate  standard error
    Fraction of DNA shared        0.2536    0.0022
      standard deviation          0.1184    0.0013
    Number of shared segments     2.516     0.018
      standard deviation          0.995     0.014
    Their total length (morgans)  0.7608    0.0065
      standard deviation          0.3551    0.0038
    Their mean length (morgans)   0.3024    0.0028
    Chance of sharing any DNA     0.9890    0.0019

    ann and mum, from 1,000 trials
                                  estimate  standard error
    Fraction of DNA shared        0.5       0
      standard deviation          0         0
    Number of shared segments     2         0
      standard deviation          0         0
    Their total length (morgans)  1.5       0
      standard deviation          0         0
    Their mean length (morgans)   0.75      0
    Chance of sharing any DNA     1         0

    bob and mum aren't related in this tree, so they share exactly nothing.

    """

  tree = "\u{feff}bob\tdad\t?\r\nann dad mum\r\n\r\nmum\r\ndad\r\n"
  expect kinship("ann bob mum --seed 5 --max-error 0.02", tree, short_chromosomes)
    == CommandResult { stdout }
}

test "four relatives make six pairs" {
  lines =
    kinship("d a c b --seed 1 --max-error 1", "a\nb\nc\nd\n").stdout.lines().map(line => copy line)
  expect lines.filter(line => not line.is_empty()).map(line => copy line.first_bytes(7))
    == ["d and a", "d and c", "d and b", "a and c", "a and b", "c and b"]
}

test "the order of the tree's lines doesn't change a report" {
  command = "ann bo kid --seed 1 --max-error 1"
  report = kinship(command, "{tree_file}kid ann ?\n")
  expect report.exit_code == 0
  expect kinship(command, "mom\nkid ann ?\nbo dad mom\ndad\nann dad mom\n") == report
}

test "seeds that differ only in their sign or their high bits give different results" {
  seeds = [1, -1, 1 + (1 << 32), 1 + (1 << 62), Int.max_value(), Int.min_value()]
  runs = seeds.map(seed => kinship("ann bo --seed {seed} --max-error 1"))
  expect runs.all(run => run.exit_code == 0)
  expect Set.of(runs.map(run => run.stdout)).size == seeds.size
}

test "a control character in either name never reaches the terminal" {
  control = each(controls)
  (a, b, c) = ("a{control}", "{control}b", "c{control}c")
  stdout = kinship("{a} {b} {c} --seed 1 --max-error 1", "{a}\n{b} {a} ?\n{c}\n").stdout
  expect stdout.lines().filter(line => line.contains(" and ")) == [
    "a\u{fffd} and \u{fffd}b, from 1,000 trials",
    "a\u{fffd} and c\u{fffd}c aren't related in this tree, so they share exactly nothing.",
    "\u{fffd}b and c\u{fffd}c aren't related in this tree, so they share exactly nothing.",
  ]
}

test "a # that can't be a parent's name still starts a comment" {
  tree = """
    #name father mother
    dad # a founder, #1 in the study
    mum #
    ann dad mum #eldest
    twin#2 dad ? #half sibling

    """

  stdout = """
    dad and twin#2, from 1,000 trials
                                  estimate  standard error
    Fraction of DNA shared        0.5       0
      standard deviation          0         0
    Number of shared segments     2         0
      standard deviation          0         0
    Their total length (morgans)  2         0
      standard deviation          0         0
    Their mean length (morgans)   1         0
    Chance of sharing any DNA     1         0

    """

  expect kinship("dad twin#2 --seed 1 --max-error 0.01", tree, "1 1.5 #long\n#2 0.9\n3 0.5\n")
    == CommandResult { stdout }
}

// Lines for this person and so many generations of their ancestors, none of whom are related.
fn filled_in(name: Str, generations: Int) -> Text {
  if generations == 0 { return "{name}\n" }
  "{name} {name}f {name}m\n"
    + filled_in("{name}f", generations - 1)
    + filled_in("{name}m", generations - 1)
}

test "remote ancestors' parents are left out, but inbreeding above a common ancestor counts" {
  stdout = """
    a and b, from 12,000 trials
                                  estimate  standard error
    Fraction of DNA shared        0.07205   0.00078
      standard deviation          0.08512   0.00072
    Number of shared segments     1.1458    0.0099
      standard deviation          1.0831    0.0080
    Their total length (morgans)  0.2161    0.0023
      standard deviation          0.2554    0.0022
    Their mean length (morgans)   0.1886    0.0015
    Chance of sharing any DNA     0.6708    0.0043

    """

  tree = "a x ?\nb y ?\nx top xm\ny top ym\ntop tf tm\ntf old ?\ntm old ?\n"
  ancestors = filled_in("xm", 2) + filled_in("ym", 2) + filled_in("old", 2)
  expect kinship("a b --seed 3 --max-error 0.01", tree + ancestors, short_chromosomes)
    == CommandResult { stdout }
}

test "one of the pair isn't remote, even with just one child" {
  stdout = """
    k and kfm, from 7,000 trials
                                  estimate  standard error
    Fraction of DNA shared        0.2516    0.0017
      standard deviation          0.14487   0.00088
    Number of shared segments     1.7544    0.0099
      standard deviation          0.8270    0.0075
    Their total length (morgans)  0.7549    0.0052
      standard deviation          0.4346    0.0026
    Their mean length (morgans)   0.4303    0.0027
    Chance of sharing any DNA     0.9469    0.0027

    """

  expect kinship("k kfm --seed 4 --max-error 0.01", filled_in("k", 4), short_chromosomes)
    == CommandResult { stdout }
}
