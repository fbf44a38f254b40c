import random
import system
import ./chip { Chip }
import ./clue { Clue }
import ./finder
import ./helpers { Piece, log_of, some_code }
import ./logbook { Loss }
import ./sifting
import ./solver

fn book_of_lines(lines: [Str], data_bits: DataBits = 8) -> Logbook {
  var book = Logbook(data_bits)
  for index, line in lines { add_line(edit book, line, index + 1) }
  book
}

test "a read can be written in several ways" {
  line = each("5 c", "0x5 0xc", "0X05\t0xC", " \t5  \t c\t ", "5 c#", "5 00000000000000000c # 1 2")
  book = book_of_lines([line])
  expect book.reads == 1 and book.clues.keys() == [Clue { written: 0x5, read: 0xc }]
}

test "a blank line or a comment is no read" {
  expect book_of_lines(["", " \t", "#", "  # 5 c"]).reads == 0
}

test "a comment may hold any bytes" (comment: List<u8>) {
  var book = book_of_lines([])
  add_line(edit book, concat(["5 c #", comment]), 1)
  expect book == book_of_lines(["5 c"])
}

test "every read is counted, and each wrong correction is kept once, in its first place" {
  book = book_of_lines(["5 c", "ff ff", "1 2", "7 1", "05 0C"])
  expect book.reads == 5
  expect book.clues.keys() == [Clue { written: 0x5, read: 0xc }, Clue { written: 0x1, read: 0x2 }]
}

test "each loss is kept with its line, even if it's a repeat" {
  expect book_of_lines(["5 c", "", "7 1", "ff ff", "07 01"]).losses == [
    Loss { written: 0x7, read: 0x1, line_number: 3 },
    Loss { written: 0x7, read: 0x1, line_number: 5 },
  ]
}

test "a malformed line is refused" {
  line =
    each("5", "5 # c", "5 c 1", "5 zz", "5,c", "0x c", "0x0x5 c", "-5 c", "+5 c", "5\rc", "5 é")
  expect book_of_lines([line]) fails Malformed {}
}

test "a word can be as wide as the chip, and no wider" {
  expect book_of_lines(["1f 1f"], data_bits: 5).reads == 1
  expect book_of_lines([each("20 0", "0 20", "20 20")], data_bits: 5) fails BadRead.too_wide
  expect book_of_lines(["7fffffffffffffff ffffffffffffffff"], data_bits: 64).clues.size == 1
  expect book_of_lines(["10000000000000000 0"], data_bits: 64) fails Malformed {}
}

test "no read turns two 0s into 1s" {
  expect book_of_lines([each("1 6", "0 3", "1 ff")]) fails BadRead.several_flips
}

test "any line is either taken or refused, and a refusal changes nothing" (line: List<u8>) {
  var book = book_of_lines([])
  add_line(edit book, line, 1) catch _ { expect book == book_of_lines([]) }
}

test "a log has the same lines as io finds, even across its chunks" (
  pieces: List<Piece>,
  repeats: u8,
) with Fs, Disk, FileInfo, FileControl = system.FakeDisk.new() {
  log = log_of(pieces).repeat(1 + Int(repeats))
  io.save("chip.log", log)
  var lines = List<List<u8>>(), expected = List<List<u8>>()
  unended_line = for_each_line("chip.log", (line, number) => {
    lines.push(line)
    expect number == lines.size
  })

  io.reader("chip.log").each_line(line => expected.push(line))

  // A byte-order mark alone is no line to io, but it's one without an ending here.
  if log == byte_order_mark { expected = [[]] }
  expect lines == expected
  expect unended_line == if log.is_empty() or log.ends_with("\n") { none } else { lines.size }
}

test "a settled run's reads settle on the same code, within its steps and any limits" (seed: u32) {
  set_time_limit(120s)
  var rng = random.new(seed)
  secret = some_code(edit rng)
  shape = secret.shape()
  var memory = Chip(secret, 50, random.stream(seed, 1)), book = Logbook(shape.data_bits)
  budget = finder.Budget { reads: rng.below(600), steps: 20_000, codes: 1 + rng.below(3) }
  finding = finder.find_code(shape, budget, edit rng, written => {
    read = memory.probe(written)
    line = line_of(written, read, shape.data_bits)
    add_line(edit book, line, book.reads + 1) catch _ { panic("refused") }
    read
  })

  expect book.reads == finding.reads and book.clues.keys() == finding.sieve.clues.keys()
  if finding.verdict is :only_code {
    no_room = sifting.Limits { candidates: 0, trials: 0 }
    solution = solver.solve(book, shape.check_bits, budget.codes, finding.steps, no_room)
    expect solution.verdict == :only_code and solution.codes == [secret]
  }
}
