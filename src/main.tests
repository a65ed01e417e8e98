// The tests of the whole command are in command_tests/, with a file for each topic. They run the
// real main on a simulated machine, through the helpers here.
import server/scenarios { CommandResult, run_command }

with scenarios

pub const tree_file = "ann dad mom\nbo dad mom\ndad\nmom\n"
pub const ann_and_bob = "dad\nmum\nann dad mum\nbob dad mum\n"
pub const father_and_son = "dad\nson dad ?\n"

// The parents of k are brother and sister.
pub const inbred_tree = "g\nh\na g h\nb g h\nk a b\n"

pub const chromosome_file = "1 2\n2 0.5\n"
pub const short_chromosomes = "1 1\n2 0.5\n"

pub const human_chromosomes =
  "1 2.86\n2 2.69\n3 2.23\n4 2.15\n5 2.04\n6 1.92\n7 1.87\n8 1.68\n9 1.66\n10 1.81\n11 1.58\n"
    + "12 1.75\n13 1.26\n14 1.20\n15 1.42\n16 1.34\n17 1.28\n18 1.18\n19 1.08\n20 1.08\n"
    + "21 0.63\n22 0.74\n"

// An escape, its one-character form, a bell, a delete and a change of direction.
pub const controls = ["\u{1b}", "\u{9b}", "\u{7}", "\u{7f}", "\u{202e}"]

// Runs `kinship tree lengths ARGUMENTS`, where those two files hold these texts.
pub fn kinship(
  arguments: Str,
  tree: Str = tree_file,
  lengths: Str = chromosome_file,
) -> CommandResult {
  run_line("tree lengths {arguments}", tree, lengths)
}

// The same for a whole command line, which has to name the files itself.
pub fn run_line(
  command_line: Str,
  tree: Str = tree_file,
  lengths: Str = chromosome_file,
  lengths_name: Str = "lengths",
) -> CommandResult {
  files = [("tree", tree.bytes), (lengths_name, lengths.bytes)]
  var outcome = CommandResult {}
  scenarios.run(main, autostart: false, files: files, () => { outcome = run_command(command_line) })
  outcome
}

pub fn refusal(exit_code: u8, message: Str) -> CommandResult {
  CommandResult { exit_code, stderr: "kinship: {message}\n" }
}

pub fn expect_wrong_value(option: Str, value: Str) {
  run = kinship("ann bo --seed 1 --max-error 0.05 {option}={value}")
  expect run.exit_code == 2 and run.stdout == "" and run.stderr.lines()[0].contains(option)
}

pub const advice =
  "some estimates are withheld as too uncertain. To see them, raise --max-trials or --max-error"

// How a run ends if it prints this, and some estimate in it is withheld.
pub fn withheld(stdout: Str) -> CommandResult { CommandResult { ..refusal(3, advice), stdout } }

// A row of a printed table. The value is none if it's withheld, and the error if it's unknown.
pub data Row { value: F64?, error: F64? }

pub fn rows_of(stdout: Str) -> List<Row> {
  stdout.lines()[2..].map(line => {
    [.., value, error] = line.words().list() else panic("a row ends with two cells")
    Row { value: value.to_float(), error: error.to_float() }
  })
}

// Changes one byte of a valid file, or cuts the file off there.
fn damaged(text: Str, position: u16, new_byte: u8?) -> Text {
  var input = copy text.bytes
  index = Int(position) % input.size
  if new_byte is some(byte) { input[index] = byte } else { input.truncate(index) }
  input.utf8_lossy()
}

test "a damaged file is refused or used, and never causes a panic" (position: u16, new_byte: u8?) {
  tree = pedigree.read(damaged(tree_file, position, new_byte)) catch _ { pedigree.read(tree_file) }
  chromosomes = genome.read(damaged("1 2\n2 1\n", position, new_byte)) catch _ {
    genome.read("1 1")
  }

  first = Relative { name: "first", number: 0 }
  last = Relative { name: "last", number: tree.parents.size / 2 }
  settings = Settings { seed: 1, max_error: 1.0, max_trials: 100 }
  expect compare(tree, chromosomes, first, last, settings).text.starts_with("first and last")
}
