// Files that are probably mistakes, which are used as they're written, with a warning.
import random
import server/scenarios { CommandResult }
import ../drawn_trees { lines_for, plain_names, tree_of }
import ../main { advice, controls, father_and_son, kinship, refusal, run_line, short_chromosomes }

with scenarios

fn stand_in_warning(line: Int, name: Str) -> Text {
  "kinship: warning: tree: line {line}: {name} is taken as one real person, "
    + "so their children are related. For an unknown parent, write ?\n"
}

fn length_warning(line: Int) -> Text {
  "kinship: warning: lengths: line {line}: this chromosome is longer than 20 morgans. "
    + "Lengths are in morgans, so centimorgans must be divided by 100\n"
}

fn name_warning(line: Int, name: Str) -> Text {
  "kinship: warning: lengths: line {line}: chromosome {name} is treated as an autosome, "
    + "which is wrong for a real sex chromosome\n"
}

test "lengths that look like centimorgans are used, with a warning" {
  stdout = """
    dad and son, from 1,000 trials
                                  estimate  standard error
    Fraction of DNA shared        0.5       0
      standard deviation          0         0
    Number of shared segments     2         0
      standard deviation          0         0
    Their total length (morgans)  137       0
      standard deviation          0         0
    Their mean length (morgans)   68.5      0
    Chance of sharing any DNA     1         0

    """

  expect kinship("dad son --seed 1 --max-error 0.01", father_and_son, "21 63\n22 74\n")
    == CommandResult { stdout, stderr: length_warning(1) }
}

test "with --centimorgans, the chromosome file is still in morgans, and gets its warning" {
  stdout = """
    dad and son, from 1,000 trials
                               estimate  standard error
    Fraction of DNA shared     0.5       0
      standard deviation       0         0
    Number of shared segments  2         0
      standard deviation       0         0
    Their total length (cM)    6374      0
      standard deviation       0         0
    Their mean length (cM)     3187      0
    Chance of sharing any DNA  1         0

    """

  options = "--seed 1 --max-error 0.01 --centimorgans"
  expect kinship("dad son {options}", father_and_son, "21 63\n22 0.74\n")
    == CommandResult { stdout, stderr: length_warning(1) }
}

test "a sex chromosome is used like any other, with a warning" {
  stdout = """
    son and dad, from 1,000 trials
                                  estimate  standard error
    Fraction of DNA shared        0.5       0
      standard deviation          0         0
    Number of shared segments     2         0
      standard deviation          0         0
    Their total length (morgans)  4.66      0
      standard deviation          0         0
    Their mean length (morgans)   2.33      0
    Chance of sharing any DNA     1         0

    """

  expect kinship("son dad --seed 1 --max-error 0.01", father_and_son, "chr1 2.86\nchrX 1.8\n")
    == CommandResult { stdout, stderr: name_warning(2, "chrX") }
}

test "a stand-in for an unknown parent is taken as a person, with a warning" {
  stdout = """
    a and b, from 1,000 trials
                                  estimate  standard error
    Fraction of DNA shared        0.2517    0.0038
      standard deviation          0.1210    0.0022
    Number of shared segments     2.552     0.032
      standard deviation          1.024     0.024
    Their total length (morgans)  0.755     0.011
      standard deviation          0.3631    0.0066
    Their mean length (morgans)   0.2958    0.0049
    Chance of sharing any DNA     0.9880    0.0034

    """

  tree = "a unknown m\nb unknown n\nm\nn\nunknown\n"
  expect kinship("a b --seed 1 --max-error 0.05", tree, short_chromosomes)
    == CommandResult { stdout, stderr: stand_in_warning(5, "unknown") }
}

test "a father named 0 makes full siblings, with a warning" {
  stdout = """
    ann and bob, from 1,000 trials
                                  estimate  standard error
    Fraction of DNA shared        0.4952    0.0054
      standard deviation          0.1700    0.0035
    Number of shared segments     3.019     0.032
      standard deviation          1.007     0.031
    Their total length (morgans)  1.1103    0.0091
      standard deviation          0.2891    0.0064
    Their mean length (morgans)   0.3678    0.0054
    Chance of sharing any DNA     0.9990    0.0030

    """

  tree = "0\nmum\nann 0 mum\nbob 0 mum\n"
  expect kinship("ann bob --seed 2 --max-error 0.05", tree, short_chromosomes)
    == CommandResult { stdout, stderr: stand_in_warning(1, "0") }
}

// Stand-ins for an unknown parent, and names that are only like one.
table Spelling   | word: Str  | is_stand_in: Bool {
  zero           | "0"        | true
  dash           | "-"        | true
  na             | "NA"       | true
  small_na       | "na"       | true
  mixed_na       | "nA"       | true
  unknown        | "unknown"  | true
  mixed_unknown  | "UnKnowN"  | true
  zeros          | "00"       | false
  dashes         | "--"       | false
  slashed_na     | "N/A"      | false
  nan            | "nan"      | false
  longer_unknown | "unknown2" | false
}

test "the first stand-in with two children gets a warning, and nothing else changes" (
  picks: [(u8, u8); 8],
  seed: Int,
  is_withheld: Bool,
) {
  set_time_limit(120s)
  var rng = random.new(seed), spellings = copy Spelling.all[..], order = List.filled_by(8, n => n)
  rng.shuffle(edit spellings)
  rng.shuffle(edit order)

  // A parent is as likely to be unknown as to be any one earlier person.
  parents =
    tree_of(8, child => (Int(picks[child].0) % (child + 1), Int(picks[child].1) % (child + 1)))

  // The last two people are compared, so theirs are the only names in the report.
  names = spellings[..6].map(spelling => copy spelling.word) + plain_names(8)[6..]
  first_line = order.find_where(
    person => person < 6
      and spellings[person].is_stand_in
      and parents.count(both => both.has(person)) >= 2
  )

  warning = first_line.map(index => stand_in_warning(index + 2, names[order[index]])) else ""
  limit = if is_withheld { 1e-9 } else { 100.0 }
  command = "p6 p7 --seed 1 --max-trials 100 --max-error {limit}"
  plain = kinship(command, lines_for(parents, plain_names(8)).join("\n"), "X 0.5\n")
  expect plain.exit_code is 0 | 3

  lines = lines_for(parents, names)
  tree = "# a heading\n" + order.map(person => lines[person]).join("\n")
  expect kinship(command, tree, "X 0.5\n")
    == CommandResult { ..plain, stderr: warning + plain.stderr }
}

const suspect_chromosomes = "# a map\nY 1\nX 21\n1 22\n"

const stand_in_tree = "ann NA mom\nbo NA mom\nNA\nmom\n"

test "each warning comes once, however many pairs there are and however they end" {
  (arguments, exit_code, last_line) = each(
    ("ann bo dad --max-error 100", u8(0), ""),
    ("dad mom --max-error 100", u8(0), ""),
    ("ann bo dad --max-error 1e-9", u8(3), "kinship: {advice}\n"),
  )

  run = kinship("{arguments} --seed 1 --max-trials 100", lengths: suspect_chromosomes)
  expect run.exit_code == exit_code
  expect run.stderr == length_warning(3) + name_warning(2, "Y") + last_line
}

test "a stand-in's warning comes once and first, however many pairs there are" {
  run = kinship("ann bo mom NA --seed 1 --max-error 100", stand_in_tree, suspect_chromosomes)
  expect run.stderr == stand_in_warning(3, "NA") + length_warning(3) + name_warning(2, "Y")
}

test "there's no warning if any input is refused" {
  options = "--seed 1 --max-error 1"
  expect kinship("ann bo cy {options}", lengths: suspect_chromosomes)
    == refusal(1, "tree: nobody is named cy")
  expect kinship("ann bo {options}", lengths: "{suspect_chromosomes}2\n")
    == refusal(1, "lengths: line 5: expected NAME LENGTH")
}

test "a stand-in gets no warning if any input is refused" {
  (arguments, exit_code) = each(
    ("lengths ann cy", 1),
    ("tree ann bo", 1),
    ("gone ann bo", 2),
    ("lengths ann bo --bands 9", 1),
  )

  run = run_line("tree {arguments} --seed 1 --max-error 1", stand_in_tree)
  expect run.exit_code == exit_code and not run.stderr.contains("warning")
}

test "a control character in the file's name is escaped in a warning" {
  file = "x{each(controls)}"
  run = run_line("tree {file} dad mom --seed 1 --max-error 1", lengths: "X 1", lengths_name: file)
  expect run.exit_code == 0 and run.stderr.contains("x\\") and not run.stderr.contains(file)
}
