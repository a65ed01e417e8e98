// Mistakes in the files and on the command line. Those in a length are in refused_lengths.tests.
import server/scenarios { CommandResult }
import ../main {
  chromosome_file, controls, expect_wrong_value, kinship, refusal, run_line, tree_file,
}

with scenarios

test "a mistake in the input is reported before anything is printed" {
  options = "--seed 1 --max-error 1"
  expect kinship("ann bo cy {options}") == refusal(1, "tree: nobody is named cy")
  expect run_line("tree tree ann bo {options}") == refusal(1, "tree: line 1: expected NAME LENGTH")
  expect run_line("tree gone ann bo {options}") == refusal(2, "gone: no such file or folder")
}

test "a loop is refused and shown, even if it's far from the chosen relatives" {
  expect kinship("ann bo --seed 1 --max-error 1", "{tree_file}x y ?\ny ? z\nz x mom\n") == refusal(
    1,
    "tree: x is their own ancestor: x is a child of y, who is a child of z, who is a child of x",
  )
}

test "siblings whose parents are numbered with # are refused, and not taken for strangers" {
  tree = "#1\n#2\nann #1 #2\nbob #1 #2\n"
  expect kinship("ann bob --seed 1 --max-error 0.01", tree, "1 2\n") == refusal(
    1,
    "tree: line 3: #1 is in a parent's place, but a name can't begin with #, "
      + "and a comment there needs a space after its #",
  )
}

test "a control character in a refusal is escaped" {
  name = "x{each(controls)}"
  (tree, lengths) = each(
    (tree_file, chromosome_file),
    ("{name} {name} ?", chromosome_file),
    ("ann {name} ?", chromosome_file),
    (tree_file, "{name} 1\n{name} 1"),
  )

  run = kinship("ann {name} --seed 1 --max-error 1", tree, lengths)
  expect run.exit_code == 1 and run.stderr.contains("x\\") and not run.stderr.contains(name)
}

test "a wrong command line is refused" {
  arguments = each(
    "ann --seed 1 --max-error 1",
    "ann ann --seed 1 --max-error 1",
    "ann bo ann --seed 1 --max-error 1",
    "ann bo --max-error 1",
    "ann bo --seed 1",
    "ann bo --seed 1 --max-error 0",
    "ann bo --seed 1 --max-error nan",
    "ann bo --seed 1 --max-error inf",  // This would let an unknown error through.
    "ann bo --seed 1 --max-error 1 --max-trials 99",
  )

  expect kinship(arguments) is CommandResult { exit_code: 2, stdout: "", .. }
}

test "percentiles that are malformed, out of range or out of order are a wrong command line" {
  value = each(
    "",
    "5,",
    "5%",
    "nan",
    "0",
    "-5",
    "50,100",
    "2.55",
    "99.90000000000000001",
    "5,5.0",
    "50,5",
  )
  expect_wrong_value("--percentiles", value)
}

test "--centimorgans takes no value" { expect_wrong_value("--centimorgans", "7") }
