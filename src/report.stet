// Words the results for the terminal.
import ./clue { Clue }
import ./code { Code, Fault, Shape }
import ./diagnosis { Failure }
import ./finder { Budget, Finding }
import ./word { Word }

pub fn summary(finding: Finding, shape: Shape) -> Text {
  reads = finding.reads.with_noun("read", "reads")
  clues = finding.sieve.clues.size.with_noun("wrong correction", "different wrong corrections")

  // The empty mask is always a candidate, but it's no equation.
  candidates =
    (finding.sieve.candidates.size - 1).with_noun("candidate equation", "candidate equations")
  steps = finding.steps.with_noun("step", "steps")
  "Tests: {reads} showed {clues}.\n"
    + "Search: {steps}, with {candidates} left for {finding.sieve.width} of {shape.data_bits} data bits.\n"
}

pub fn clue_list(clues: Set<Clue>, shape: Shape) -> Text {
  var text = "Wrong corrections:{if clues.is_empty() { " none" } else { "" }}\n"
  for clue in clues {
    text.add("  {exchange(clue.written, clue.read, shape)}: d{clue.flipped_bit()} was flipped\n")
  }

  text
}

pub fn verdict(finding: Finding, budget: Budget) -> Text {
  reads = budget.reads.with_noun("read", "reads")
  steps = budget.steps.with_noun("step", "steps")
  doubt = if finding.codes.is_empty() {
    "No code was found yet."
  } else {
    "Other codes may explain the wrong corrections too."
  }

  match finding.verdict {
    :only_code => "Settled: only one code explains the wrong corrections, apart from relabeling its check bits.\n"
    :tied => "Not settled: the budget of {reads} ran out. Exactly {finding.codes.size.with_commas()} codes explain the wrong corrections.\n"
    :out_of_reads => "Not settled: the budget of {reads} ran out. {doubt}\n"
    :out_of_steps if finding.reads == budget.reads =>
      "Not settled: the budget of {reads} and {steps} ran out. {doubt}\n"
    :out_of_steps => "Not settled: the budget of {steps} ran out. {doubt}\n"
  }
}

// Shows each equation as a mask, and as a row with a # for each of its data bits.
pub fn equations(code: Code, number: Int, is_secret: Bool) -> Text {
  shape = code.shape()
  var text = "Code {number}{if is_secret { " (the chip's secret)" } else { "" }}:\n"
  for check, equation in code.equations {
    row = equation.to_radix(2, shape.data_bits).replace("0", ".").replace("1", "#")
    text.add("  c{check}  {hex(equation, shape)}  {row}\n")
  }

  text
}

pub fn explanations(failure: Failure, codes: [Code], shape: Shape) -> Text {
  wrong_bits = cell_names("d", failure.written ^ failure.read).join(" ")
  var text =
    "Failure: {exchange(failure.written, failure.read, shape)}, so {wrong_bits} came back wrong.\n"
  if codes.is_empty() { text.add("  It can't be explained without a code.\n") }
  for index, code in codes {
    faults = diagnosis.raw_faults(code, failure)
    lead = match faults.size {
      0 => "no leak could cause it."
      1 => "these cells leaked:"
      else => "one of these {faults.size} sets of cells leaked:"
    }

    text.add("  Under code {index + 1}, {lead}\n")
    for fault in faults { text.add("    {fault_text(fault)}\n") }
  }

  text
}

fn fault_text(fault: Fault) -> Text {
  (cell_names("d", fault.data) + cell_names("c", fault.checks)).join(" ")
}

fn cell_names(prefix: Str, cells: u64) -> List<Text> {
  var names = List<Text>()
  for position in 0..cells.bit_width() {
    if cells & word.bit(position) != 0 { names.push("{prefix}{position}") }
  }

  names
}

fn exchange(written: Word, read: Word, shape: Shape) -> Text {
  "wrote {hex(written, shape)}, read {hex(read, shape)}"
}

fn hex(mask: Word, shape: Shape) -> Text { "0x{mask.hex(shape.data_bits.ceil_div(4))}" }
