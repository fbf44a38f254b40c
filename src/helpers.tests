// Inputs and plain models that several modules' tests share.
import random
import ./chip { Chip }
import ./clue { Clue }
import ./code { Code, DataBits, Fault, Shape }
import ./logbook { Logbook }
import ./word { Word }

// This shape is small enough to try every code, and large enough to have rivals.
pub const small_shape = Shape { data_bits: 4, check_bits: 4 }

// The equations of each code of that shape, in the order that a search finds them.
pub const small_codes =
  Set.of(all_labeled_codes(small_shape).map(equations => equations.sorted())).keys().sorted()

pub fn all_shapes() -> List<Shape> {
  var shapes = List<Shape>()
  for data_bits in 2..=64 {
    for check_bits in 3..=8 { shapes.push(Shape { data_bits, check_bits }) }
  }

  shapes.filter(shape => shape.has_codes())
}

// Returns a code of any shape within the limits.
pub fn some_code(edit rng: random.Rng, max_data_bits: Int = 64, max_check_bits: Int = 8) -> Code {
  shapes = all_shapes()
    .filter(shape => shape.data_bits <= max_data_bits and shape.check_bits <= max_check_bits)
  shape = shapes[rng.below(shapes.size)]
  chip.invent_code(shape, edit rng)
}

pub fn book_of(reads: [(Word, Word)], data_bits: DataBits) -> Logbook {
  var book = Logbook(data_bits)
  for index, (written, read) in reads { book.add_read(written, read, index + 1) }
  book
}

// Lists every set of charged cells. It's only for small codes.
pub fn all_faults(code: Code, written: Word) -> List<Fault> {
  var faults = List<Fault>()
  charged_checks = code.checks(written)
  for data in 0..=written {
    if data | written != written { continue }
    for checks in 0..=charged_checks {
      if checks | charged_checks == charged_checks { faults.push(Fault { data, checks }) }
    }
  }

  faults
}

pub fn can_cause(code: Code, clue: Clue) -> Bool {
  all_faults(code, clue.written).any(fault => code.read_back(clue.written, fault) == clue.read)
}

// Lists a small shape's codes without looking at equations: it gives each data bit every syndrome
// in turn. So it meets each code once for every labeling of its check bits.
pub fn all_labeled_codes(shape: Shape) -> List<List<Word>> {
  var assignments: List<List<Int>> = [[]]
  syndromes = List.filled_by(1 << shape.check_bits, n => n).filter(n => n.count_ones() >= 2)
  for _ in 0..shape.data_bits {
    assignments = assignments.flat_map(taken => {
      syndromes.filter(syndrome => not taken.has(syndrome)).map(syndrome => taken + [syndrome])
    })
  }

  assignments
    .map(assignment => List.filled_by(shape.check_bits, check => equation_of(assignment, check)))
    .filter(equations => Set.of(equations + [0]).size == shape.check_bits + 1)
}

fn equation_of(syndromes: [Int], check: Int) -> Word {
  var equation: Word = 0
  for position, syndrome in syndromes { equation |= Word((syndrome >> check) & 1) << position }
  equation
}

// A log that's made of these has line endings of every sort, in every place.
pub type Piece = a_read | blank | comment | cr | lf | crlf | byte_order_mark

table text_of(piece: Piece) -> Str {
  :a_read          => "5 c"
  :blank           => " "
  :comment         => "#"
  :cr              => "\r"
  :lf              => "\n"
  :crlf            => "\r\n"
  :byte_order_mark => "\u{feff}"
}

pub fn log_of(pieces: [Piece]) -> Text { pieces.map(piece => text_of(piece)).join("") }

pub fn random_reads(secret: Code, count: Size, edit rng: random.Rng) -> List<(Word, Word)> {
  var memory = Chip(secret, 50, rng)
  List
    .filled_by(count, _ => rng.next() & word.low_bits(secret.shape().data_bits))
    .map(written => (written, memory.probe(written)))
}
