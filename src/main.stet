// kinship TREE CHROMOSOMES NAME NAME... --seed N --max-error LIMIT
//
// Reads the two files, and prints estimates for each pair of the named relatives.
import cli
import io
import printf
import system { FsError, Stdout }
import ./dna_test { DnaTestOptions }
import ./estimates { ErrorLimit }
import ./gene_drop { Family }
import ./genome { Genome }
import ./pedigree { Pedigree }
import ./report
import ./sampler { Settings, TrialLimit }

const exit_refused = 1
const exit_unreadable = 2  // The same as for a wrong command line.
const exit_withheld = 3
const exit_unwritable = 101

type Names = List<Text>
  where it.size >= 2 and Set.of(it).size == it.size, "needs two or more names, all different"

// Estimates how much DNA each pair of the named relatives shares, by simulating inheritance.
data Options {
  tree: cli.File,  // a line for each person: NAME FATHER MOTHER, with ? for an unknown parent
  chromosomes: cli.File,  // a line for each chromosome: NAME LENGTH, in morgans
  names: Names,  // the relatives to compare
  seed: Int,  // the same inputs and seed give the same results
  max_error: ErrorLimit,  // withhold an estimate whose standard error is above this
  max_trials: TrialLimit = 1_000_000,  // the most trials to run for each pair
  for_test: DnaTestOptions,
}

Options is cli.Cli {
  tree as "TREE", chromosomes as "CHROMOSOMES", names as "NAME", max_error as "--max-error LIMIT"
}

// A mistake in a file, or a name that isn't in it.
data Refusal { file: Text, reason: Text }

fn Refusal.new(file: cli.File, reason: Str) -> Refusal { Refusal { file: file.text(), reason } }

data LostOutput { reason: FsError }

data Relative { name: Text, number: Int }
data Inputs { tree: Pedigree, chromosomes: Genome, relatives: List<Relative>, settings: Settings }
data Comparison { text: Text, is_all_shown: Bool }

// Whether every report so far has shown all of its estimates.
spec fn is_nothing_withheld() -> Bool {
  every report.findings(_, _, sample, limit) returned _ { sampler.withholds_nothing(sample, limit) }
}

// Whether every report so far was printed whole, and nothing that was printed is still in a buffer.
spec fn is_each_report_written() -> Bool {
  (after compare returned comparison { Console.print(comparison.text.trim_end()) called })
    and after Console.print(_) returned _ { Stdout.flush returned :done }
}

// Checks the inputs, warns of what's probably a mistake in them, and then prints the reports.
// Returns whether every estimate could be shown.
fn run(options: Options) -> Bool {
  claim if succeeds { result == is_nothing_withheld() }

  // The sampling and the reports go by what the command line asked for.
  claim before report.findings(_, _, _, limit) { identical(limit, options.max_error) }
  claim before sampler.sample(_, _, used) {
    identical(used.max_error, options.max_error)
      and used.max_trials == options.max_trials
      and used.seed == options.seed
      and (used.unit == :centimorgans) == options.for_test.centimorgans
      and options.for_test.min_segment.rounded(used.unit) == used.min_segment
  }

  // No warning comes with a refusal, or after a pair has been compared.
  claim if fails { fails LostOutput(_) or warn never called }
  claim before warn(_, _) { compare never called }

  // Each report has left the program before the next pair's trials start, and before it succeeds.
  claim before compare(_, _, _, _, _) { is_each_report_written() }
  claim if succeeds { is_each_report_written() }

  inputs = read_inputs(options)
  for warning in inputs.tree.warnings { warn(options.tree, warning.text()) }
  for warning in inputs.chromosomes.warnings { warn(options.chromosomes, warning.text()) }

  compare_all(inputs)
}

// Fails at the first mistake. The tree is checked first, then the chromosomes, then the names, and
// then whether the options' lengths fit.
fn read_inputs(options: Options) -> Inputs {
  tree_text = io.read_text(options.tree.path())
  tree = pedigree.read(tree_text) catch problem { fail Refusal(options.tree, problem.text()) }

  chromosomes_text = io.read_text(options.chromosomes.path())
  chromosomes = genome.read(chromosomes_text) catch problem {
    fail Refusal(options.chromosomes, problem.text())
  }

  relatives = options.names.map(name => {
    number = tree.find(name) else fail Refusal(options.tree, "nobody is named {name}")
    Relative { name, number }
  })

  settings = settings_for(options, chromosomes) catch problem {
    fail Refusal(options.chromosomes, problem.message(options.for_test.unit()))
  }

  Inputs { tree, chromosomes, relatives, settings }
}

fn settings_for(options: Options, chromosomes: Genome) -> Settings {
  Settings {
    seed: options.seed,
    max_error: options.max_error,
    max_trials: options.max_trials,
    min_segment: options.for_test.min_segment_for(chromosomes),
    percentiles: options.for_test.percentiles?.rising else [],
    cuts: options.for_test.cuts_for(chromosomes),
    unit: options.for_test.unit(),
  }
}

// Prints a report for each pair, and returns whether every estimate could be shown.
fn compare_all(inputs: Inputs) -> Bool {
  Inputs { tree, chromosomes, relatives, settings } = inputs
  var is_first_report = true, is_all_shown = true
  for index, first in relatives {
    for second in relatives[index + 1..] {
      comparison = compare(tree, chromosomes, first, second, settings)
      if not is_first_report { Console.print("") }
      print_now(comparison.text.trim_end())
      is_first_report = false
      if not comparison.is_all_shown { is_all_shown = false }
    }
  }

  is_all_shown
}

// What's still in the buffer would be lost if the run were stopped.
fn print_now(text: Str) {
  Console.print(text)
  if Stdout.flush() is :failed(reason) { fail LostOutput { reason } }
}

// This can't reach the clock or the system's random numbers, so its result depends on nothing but
// its arguments.
fn compare(
  tree: Pedigree,
  chromosomes: Genome,
  first: Relative,
  second: Relative,
  settings: Settings,
) -> Comparison uses nothing {
  claim result.is_all_shown == is_nothing_withheld()
  claim before report.findings(_, _, shown, _) {
    last sampler.sample returned sampled and identical(shown, sampled)
  }

  claim before report.unrelated(_, _) { last Family.prospect returned :nothing_shared }

  // What's judged and sampled is the family of these two people.
  claim before Family.of(_, one, other) { one == first.number and other == second.number }
  claim before Family.prospect(judged) {
    last Family.of returned built and identical(judged, built)
  }

  claim before sampler.sample(sampled, _, _) {
    last Family.of returned built and identical(sampled, built)
  }

  family = Family.of(tree, first.number, second.number)
  first_name = printf.replace_control_chars(first.name)
  second_name = printf.replace_control_chars(second.name)
  if family.prospect() == :nothing_shared {
    return Comparison { text: report.unrelated(first_name, second_name), is_all_shown: true }
  }

  sample = sampler.sample(family, chromosomes, settings)
  Comparison {
    text: report.findings(first_name, second_name, sample, settings.max_error),
    is_all_shown: sample.is_within(settings.max_error),
  }
}

fn main() -> u8 {
  // Unless an input is refused, the exit code says whether any report withheld an estimate.
  claim if run returned _ {
    result == if is_nothing_withheld() { 0 } else { 3 }
  }

  options = cli.read<Options>("kinship") catch e { return cli.report(e) }
  is_all_shown = run(options) catch e {
    return match e {
      Refusal(refusal) => report_error(exit_refused, "{refusal.file}: {refusal.reason}")
      io.Error(reason) => report_error(exit_unreadable, reason.unquoted())
      LostOutput(lost) =>
        report_error(exit_unwritable, "the report can't be written: {lost.reason}")
    }
  }

  if is_all_shown { return 0 }
  report_error(
    exit_withheld,
    "some estimates are withheld as too uncertain. To see them, raise --max-trials or --max-error",
  )
}

// Prints the message on standard error, with any control characters escaped, and returns the code.
fn report_error(exit_code: u8, message: Str) -> u8 {
  io.report(exit_code, "kinship: {system.unquoted_line(message)}")
}

// Prints a warning about this file on standard error, with any control characters escaped.
fn warn(file: cli.File, warning: Str) {
  message = "{file.text()}: {warning}"
  Log.line("kinship: warning: {system.unquoted_line(message)}")
}
