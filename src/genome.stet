// The chromosomes' lengths, and the file that lists them.
import ./records { Record }

// A length of one morgan averages one switch in each generation. Places on a chromosome are whole
// billionths of a morgan, so that lengths add up exactly.
pub const billionths_per_morgan = 1_000_000_000

// A million morgans. Up to here, an F64 holds every place exactly.
const max_length = 1_000_000 * billionths_per_morgan

pub type Length = Int where 1 <= it <= max_length

// A longer chromosome was probably given in centimorgans.
const max_likely_morgans = 20

const sex_chromosomes: List<Text> = ["x", "y", "chrx", "chry"]

pub type Genome {
  pub readonly lengths: List<Length>,
  pub readonly total: Length,
  pub readonly warnings: List<Warning>,
}
  claim @total == @lengths.sum()

pub type Problem =
  | no_chromosomes
  | malformed(line: Int)
  | listed_twice(line: Int, name: Text)
  | bad_length(line: Int)
  | too_long(line: Int)

pub Problem is Shown {
  fn text(self) -> Text {
    match self {
      :no_chromosomes => "no chromosomes are listed"
      :malformed(line) => "line {line}: expected NAME LENGTH"
      :listed_twice(line, name) => "line {line}: chromosome {name} is already listed"
      :bad_length(line) =>
        "line {line}: a length is a number of morgans from 0.000000001 to 1000000, such as 2.86"
      :too_long(line) => "line {line}: the lengths add up to more than 1000000 morgans"
    }
  }
}

// What's probably a mistake in the file, though a fictional genome may mean it.
pub type Warning = very_long(line: Int) | sex_chromosome(line: Int, name: Text)

pub Warning is Shown {
  fn text(self) -> Text {
    match self {
      :very_long(line) => "line {line}: this chromosome is longer than {max_likely_morgans} "
        + "morgans. Lengths are in morgans, so centimorgans must be divided by 100"
      :sex_chromosome(line, name) => "line {line}: chromosome {name} is treated as an autosome, "
        + "which is wrong for a real sex chromosome"
    }
  }
}

// Reads a chromosome file, in which each line is NAME LENGTH.
pub fn read(text: Str) -> Genome {
  chromosomes = records.read(text)
  var names = Set<Text>(), lengths = List<Length>(), total = 0
  for record in chromosomes {
    [name, morgans] = record.words else fail Problem.malformed(record.line)
    if names.has(name) { fail Problem.listed_twice(record.line, name) }
    length = parse_length(morgans) else fail Problem.bad_length(record.line)
    if total + length > max_length { fail Problem.too_long(record.line) }
    names.add(name)
    lengths.push(length)
    total += length
  }

  warnings = warnings_for(chromosomes, lengths)
  Genome { lengths, total: Length.of(total) else fail Problem.no_chromosomes, warnings }
}

// Each kind of warning is given once, for the first chromosome that calls for it.
fn warnings_for(chromosomes: [Record], lengths: [Length]) -> List<Warning> {
  var warnings = List<Warning>()
  max_likely = max_likely_morgans * billionths_per_morgan
  if lengths.find_where(length => length > max_likely) is some(index) {
    warnings.push(:very_long(chromosomes[index].line))
  }

  if chromosomes.first_where(record => is_sex_chromosome(record.words[0])) is some(record) {
    warnings.push(:sex_chromosome(record.line, record.words[0]))
  }

  warnings
}

fn is_sex_chromosome(name: Str) -> Bool { sex_chromosomes.has(name.lower_ascii()) }

pub fn Genome.longest(self) -> Length { @lengths.max() else panic("a genome has a chromosome") }

pub fn to_morgans(length: Int) -> F64 { F64(length) / F64(billionths_per_morgan) }

// Rounds to the nearest billionth. Returns none if that's far too long for any genome.
pub fn to_billionths(morgans: F64) -> Int? {
  (morgans * F64(billionths_per_morgan)).round().to_int()
}

fn parse_length(text: Str) -> Length? {
  morgans = try text.to_float()
  Length.of(try to_billionths(morgans))
}
