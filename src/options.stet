// The command line, and the checks that need more than one option.
import cli
import random
import ./chip { Percent }
import ./code { CheckBits, Code, DataBits, Shape }
import ./diagnosis { Failure }
import ./finder { Budget }
import ./survivors { CodeCount }
import ./word { Word }

const default_data_bits = 32
const default_leak = 50
pub const default_reads = 100_000

pub type PatternCount = Int where 1 <= it <= 100_000

// Each use of the seed has its own stream, so the tests that are chosen know nothing of the code.
pub type Stream = code | leaks | tests

// Deduces the secret error-correcting code of a memory chip from its wrong corrections.
pub data Options {
  log: cli.FileOrDash?,  // a real chip's reads, in place of a simulated chip
  data_bits: DataBits?,  // data bits in a word, 32 by default
  // hidden check bits, which may be left out: found from --log, or else the fewest that will do
  check_bits: CheckBits?,
  secret: Masks?,  // the chip's equations in hex, such as b,d,e, in place of invented ones
  seed: Int = 1,  // decides the code, the leaks and the tests
  leak: Percent?,  // the chance that a charged cell leaks before a read, 50 by default
  reads: Size?,  // the most tests to run on the chip, 100000 by default
  steps: Size = 50_000_000,  // the most tries of an equation in a code
  codes: CodeCount = 4,  // the most codes to print
  clues: Bool,  // list the wrong corrections
  failure: (Mask, Mask)?,  // explain these two hex words, and not the last wrong correction
  next: PatternCount?,  // suggest this many patterns to write, if the log doesn't settle
  save: cli.File?,  // write the simulated chip's reads to this log
}
  where log is none or secret is none, "--log is of a real chip, so it can't go with --secret",
    secret is none or (data_bits is none and check_bits is none),
    "--secret sets the chip's size, so it can't go with --data-bits or --check-bits",
    log is none or data_bits is not none, "--log needs --data-bits",
    log is none or (leak is none and reads is none and save is none),
    "--log is of a real chip, so it can't go with --leak, --reads or --save",
    next is none or log is not none, "--next needs --log"

pub Options is cli.Cli {
  log as "--log FILE",
  save as "--save FILE",
  secret as "--secret MASKS",
  leak as "--leak PERCENT",
  failure as "--failure WROTE READ"
}

pub data Invalid { message: LogLine }

pub fn Options.budget(self) -> Budget {
  Budget { reads: @reads else default_reads, steps: @steps, codes: @codes }
}

pub fn Options.leak_percent(self) -> Percent { @leak else default_leak }

pub fn Options.secret_code(self, edit rng: random.Rng) -> Code {
  if @secret is some(given) {
    return Code(given.masks) catch flaw { fail Invalid { message: "--secret: {flaw.message}" } }
  }

  data_bits = @checked_data_bits()
  check_bits = @check_bits else fewest_check_bits(data_bits)
  chip.invent_code(Shape { data_bits, check_bits }, edit rng)
}

// The data bits of a chip whose --secret isn't given. Refuses a --check-bits that leaves no code.
pub fn Options.checked_data_bits(self) -> DataBits {
  data_bits = @data_bits else default_data_bits
  if @check_bits is some(check_bits) and not Shape { data_bits, check_bits }.has_codes() {
    fail Invalid { message: "no code has {data_bits} data bits and {check_bits} check bits" }
  }

  data_bits
}

pub fn Options.given_failure(self, data_bits: DataBits) -> Failure? {
  (written, read) = try @failure
  if (written.bits | read.bits).bit_width() > data_bits {
    fail Invalid { message: "--failure: the chip has only {data_bits} data bits" }
  }

  if written == read {
    fail Invalid { message: "--failure: the two words are the same" }
  }

  Failure { written: written.bits, read: read.bits }
}

fn fewest_check_bits(data_bits: DataBits) -> CheckBits {
  var shape = Shape { data_bits, check_bits: code.min_check_bits }
  while not shape.has_codes() { shape.check_bits += 1 }
  shape.check_bits
}

expect [2, 4, 5, 11, 12, 57, 58, 64].map(n => fewest_check_bits(n)) == [3, 3, 4, 4, 5, 6, 7, 7]

pub data Mask { bits: Word }

pub Mask is Shown {
  fn text(self) -> Text { @bits.hex(1) }
}

pub Mask is FromText {
  misfit = "must be a hexadecimal number of up to 64 bits"

  fn read(text: Str) -> Mask? { Mask { bits: try word.from_hex(text) } }
}

pub data Masks { masks: List<Word> }

pub Masks is Shown {
  fn text(self) -> Text { @masks.map(mask => mask.hex(1)).join(",") }
}

pub Masks is FromText {
  misfit = "must be hexadecimal numbers of up to 64 bits, as in b,d,e"

  fn read(text: Str) -> Masks? {
    var masks = List<Word>()
    for part in text.split(',') { masks.push((try Mask.read(part)).bits) }
    Masks { masks }
  }
}
