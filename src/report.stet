// Words the results for the terminal.
import ./caveats { Caveat }
import ./chip { Percent }
import ./clue { Clue }
import ./code { Code, DataBits, Fault, Shape }
import ./diagnosis { Failure }
import ./finder { Budget, Finding }
import ./logbook { Logbook }
import ./sieve { Sieve }
import ./solver { Solution }
import ./word { Word, to_hex }

const settled =
  "Settled: only one code explains the wrong corrections, apart from relabeling its check bits.\n"

// What goes in a report, whether it's of a simulated run or of a log.
pub data Contents {
  data_bits: DataBits,
  summary: Text,
  clues: read Set<Clue>,
  lists_clues: Bool,
  verdict: Text,
  codes: [Code],
  secret: Code? = none,  // The code to mark as the chip's.
  given_failure: Failure?,
  patterns: List<Word> = [],
}

pub fn Contents.sections(self) -> List<Text> {
  var sections: List<Text> = [@summary]
  if @lists_clues { sections.push(clue_list(@clues, @data_bits)) }
  sections.push(@verdict)
  for index, code in @codes { sections.push(equations(code, index + 1, @secret == code)) }
  if diagnosis.failure_to_explain(@given_failure, @clues) is some(failure) {
    sections.push(explanations(failure, @codes, @data_bits))
  }

  if not @patterns.is_empty() { sections.push(pattern_list(@patterns, @data_bits)) }
  sections
}

pub fn simulation_summary(finding: Finding, shape: Shape, leak: Percent, seed: Int) -> Text {
  "Chip: {chip_size(shape)}, {leak}% leak, seed {seed}.\n"
    + tests_line(finding.reads, finding.sieve.clues)
    + search_line(finding.steps, finding.sieve, shape.data_bits)
}

pub fn log_summary(book: Logbook, solution: Solution) -> Text {
  var text = log_heading(book.data_bits, solution) + tests_line(book.reads, book.clues)
  if solution.verdict is :out_of_steps | :too_vague {
    text.add(search_line(solution.steps, solution.sieve, book.data_bits))
  }

  text
}

fn log_heading(data_bits: DataBits, solution: Solution) -> Text {
  size = match solution.given_check_bits {
    some(given) => chip_size(Shape { data_bits, check_bits: given })
    none if solution.verdict is :only_code =>
      "{chip_size(solution.codes[0].shape())} (found from the log)"
    none => "{data_bits} data bits"
  }

  "Log: {size}.\n"
}

fn chip_size(shape: Shape) -> Text {
  "{shape.data_bits} data bits, {shape.check_bits} hidden check bits"
}

fn tests_line(reads: Size, clues: Set<Clue>) -> Text {
  seen = clues.size.with_noun("wrong correction", "different wrong corrections")
  "Tests: {reads.with_noun("read", "reads")} showed {seen}.\n"
}

fn search_line(steps: Size, sieve: Sieve, data_bits: DataBits) -> Text {
  // The empty mask is always a candidate, but it's no equation.
  candidates = (sieve.candidates.size - 1).with_noun("candidate equation", "candidate equations")
  "Search: {steps.with_noun("step", "steps")}, with {candidates} left for {sieve.width} of {data_bits} data bits.\n"
}

fn clue_list(clues: Set<Clue>, data_bits: DataBits) -> Text {
  var text = "Wrong corrections:{if clues.is_empty() { " none" } else { "" }}\n"
  for clue in clues {
    text.add(
      "  {exchange(clue.written, clue.read, data_bits)}: d{clue.flipped_bit()} was flipped\n"
    )
  }

  text
}

pub fn simulation_verdict(finding: Finding, budget: Budget) -> Text {
  reads = budget.reads.with_noun("read", "reads")
  steps = budget.steps.with_noun("step", "steps")
  match finding.verdict {
    :only_code => settled
    :tied => "Not settled: the budget of {reads} ran out. Exactly {finding.codes.size.with_commas()} codes explain the wrong corrections.\n"
    :out_of_reads => ran_out(reads, finding.codes)
    :out_of_steps if finding.reads == budget.reads => ran_out("{reads} and {steps}", finding.codes)
    :out_of_steps => ran_out(steps, finding.codes)
  }
}

pub fn log_verdict(solution: Solution, max_steps: Size) -> Text {
  match solution.verdict {
    :only_code => settled
    :tied => "Not settled: exactly {solution.codes.size.with_commas()} codes explain the wrong corrections.\n"
    :more_codes => "Not settled: more codes than are shown explain the wrong corrections.\n"
    :no_code if solution.given_check_bits is none =>
      "No code with 3 to 8 check bits explains the wrong corrections.\n"
    :no_code => "No code of this size explains the wrong corrections.\n"
    :out_of_steps => ran_out(max_steps.with_noun("step", "steps"), solution.codes)
    :too_vague => "Not settled: the log says too little to search. No code was found yet.\n"
  }
}

pub fn caveat_lines(caveats: [Caveat], data_bits: DataBits) -> Text {
  caveats.map(caveat => caveat_line(caveat, data_bits)).join("")
}

fn caveat_line(caveat: Caveat, data_bits: DataBits) -> Text {
  match caveat {
    :spare_check_bit(count) => "Warning: a code with fewer check bits explains them too. Make sure that the chip has {count}.\n"
    :impossible_reads(count, first) => {
      words = exchange(first.written, first.read, data_bits)
      "Warning: this code can't give {count.with_commas()} of the reads. The first is on line {first.line_number}: {words}.\n"
    }
    :cut_short(number) =>
      "Warning: line {number} has no line ending, so the log may be cut short.\n"
    :enclosed(count) => "Every code is part of one with {count} check bits. If the chip has {count}, more reads won't help: give --check-bits {count}.\n"
  }
}

fn ran_out(budget: Str, codes: [Code]) -> Text {
  doubt = if codes.is_empty() {
    "No code was found yet."
  } else {
    "Other codes may explain the wrong corrections too."
  }

  "Not settled: the budget of {budget} ran out. {doubt}\n"
}

// Shows each equation as a mask, and as a row with a # for each of its data bits.
pub fn equations(code: Code, number: Int, is_secret: Bool) -> Text {
  data_bits = code.shape().data_bits
  var text = "Code {number}{if is_secret { " (the chip's secret)" } else { "" }}:\n"
  for check, equation in code.equations {
    row = equation.to_radix(2, data_bits).replace("0", ".").replace("1", "#")
    text.add("  c{check}  {to_hex(equation, data_bits)}  {row}\n")
  }

  text
}

fn explanations(failure: Failure, codes: [Code], data_bits: DataBits) -> Text {
  wrong_bits = cell_names("d", failure.written ^ failure.read).join(" ")
  var text = "Failure: {exchange(failure.written, failure.read, data_bits)}, so {wrong_bits} came back wrong.\n"
  if codes.is_empty() { text.add("  It can't be explained without a code.\n") }
  for index, code in codes {
    faults = diagnosis.raw_faults(code, failure)
    lead = match faults.size {
      0 => "no leak could cause it."
      1 => "these cells leaked:"
      else => "one of these {faults.size} sets of cells leaked:"
    }

    text.add("  Under code {index + 1}, {lead}\n")
    for fault in faults { text.add("    {fault_text(fault)}\n") }
  }

  text
}

fn pattern_list(patterns: [Word], data_bits: DataBits) -> Text {
  var text = "Patterns to write next:\n"
  for pattern in patterns { text.add("  {to_hex(pattern, data_bits)}\n") }
  text
}

fn fault_text(fault: Fault) -> Text {
  (cell_names("d", fault.data) + cell_names("c", fault.checks)).join(" ")
}

fn cell_names(prefix: Str, cells: u64) -> List<Text> {
  var names = List<Text>()
  for position in 0..cells.bit_width() {
    if cells & word.bit(position) != 0 { names.push("{prefix}{position}") }
  }

  names
}

fn exchange(written: Word, read: Word, data_bits: DataBits) -> Text {
  "wrote {to_hex(written, data_bits)}, read {to_hex(read, data_bits)}"
}
