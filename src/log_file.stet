// Reads and writes a tester's log. It has a line such as "0x5 0xc" for each word written and the
// word read back, and # starts a comment.
import io
import ./code { DataBits }
import ./logbook { BadRead, Logbook }
import ./word { Word, to_hex }

const blanks = ascii_set(" \t")
const byte_order_mark = "\u{feff}"

const expected_form: LogLine =
  "expected the word written and the word read, in hex of up to 64 bits"

// `unended_line` is the number of the last line, if that has no LF.
pub data Log { book: Logbook, unended_line: Size? }

pub data BadLog { message: LogLine }
type Malformed {}

// Reads standard input if there's no file.
pub fn load(file: Path?, data_bits: DataBits) -> Log {
  var book = Logbook(data_bits)
  unended_line = for_each_line(file, (line, number) => {
    add_line(edit book, line, number) catch e {
      match e {
        Malformed(_) => fail BadLog { message: "line {number}: {expected_form}" }
        BadRead(problem) => fail BadLog { message: "line {number}: {problem.message}" }
      }
    }
  }) catch io.Error(reason) {
    fail BadLog { message: "{reason}" }
  }

  Log { book, unended_line }
}

pub fn save(file: Path, reads: [(Word, Word)], data_bits: DataBits) {
  io.save_or_print(file, add => {
    for (written, read) in reads { add("{line_of(written, read, data_bits)}\n") }
  })
}

fn line_of(written: Word, read: Word, data_bits: DataBits) -> Text {
  "{to_hex(written, data_bits)} {to_hex(read, data_bits)}"
}

// This is io's `each_line`, except that it numbers the lines from 1, and returns the number of a
// last line that has no LF.
fn for_each_line<E>(file: Path?, handle: fn([u8], Size) fails E) -> Size? {
  var input = io.reader_or_stdin(file)
  if input.fill(1) == 0 { return none }
  _ = input.fill(byte_order_mark.size)
  if input.buffered().starts_with(byte_order_mark) { input.skip(byte_order_mark.size) }

  var number: Size = 1
  var searched = 0  // A long line isn't searched again each time that more of it comes.
  loop {
    if input.buffered()[searched..].find('\n') is some(offset) {
      line = input.buffered()[..searched + offset]
      handle(line.strip_suffix("\r") else line, number)
      input.skip(searched + offset + 1)
      if input.fill(1) == 0 { return none }
      number += 1
      searched = 0
    } else {
      searched = input.buffered().size
      if input.fill(searched + 1) == searched {
        handle(input.buffered(), number)
        return number
      }
    }
  }
}

// The line comes without its LF or CRLF.
fn add_line(edit book: Logbook, line: [u8], number: Size) {
  (content, _) = line.cut('#')
  (written, rest) = first_field(content)
  if written.is_empty() { return }
  (read, extra) = first_field(rest)
  if not extra.is_empty() { fail Malformed {} }

  book.add_read(parse_word(written), parse_word(read), number)
}

// Returns the field and what follows it, each without the blanks before it. A list of all the
// fields could take many times the memory of the line.
fn first_field(text: [u8]) -> ([u8], [u8]) {
  rest = text[text.skip(0, blanks)..]
  end = rest.find_in(blanks) else rest.size
  (rest[..end], rest[rest.skip(end, blanks)..])
}

fn parse_word(field: [u8]) -> Word { word.from_hex(field) else fail Malformed {} }
