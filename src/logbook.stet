// A tester's log, which has a line such as "0x5 0xc" for each word written and the word read back.
import ./clue { Clue, observe }
import ./code { Code, DataBits }
import ./word { Word }

const blanks = ascii_set(" \t")

// A read that's wrong, but is no clue, since no 0 came back as a 1.
pub data Loss { written: Word, read: Word, line_number: Size } where read & ~written == 0

// What a log says. The clues are in the order that they first appeared. The losses keep their
// repeats, since a wide chip seldom has any, and looking for them would triple a long log's time.
pub type Logbook {
  pub readonly data_bits: DataBits,
  pub readonly reads: Size = 0,
  pub readonly clues: Set<Clue> = Set(),
  pub readonly losses: List<Loss> = [],
}
  claim every clue in @clues { clue.width() <= @data_bits }

pub table BadLine | message: LogLine {
  malformed       | "expected the word written and the word read, in hex of up to 64 bits"
  too_wide        | "a word is wider than the chip"
  several_flips   | "two or more 0s came back as 1s, and a decoder only flips one bit"
}

pub fn Logbook.new(data_bits: DataBits) -> Logbook { Logbook { data_bits } }

// The line comes without its LF or CRLF.
pub fn Logbook.add_line(edit self, line: [u8], line_number: Size) {
  (content, _) = line.cut('#')
  (written, rest) = first_field(content)
  if written.is_empty() { return }
  (read, extra) = first_field(rest)
  if not extra.is_empty() { fail BadLine.malformed }

  @add_read(parse_word(written), parse_word(read), line_number)
}

pub fn Logbook.add_read(edit self, written: Word, read: Word, line_number: Size) {
  claim fails
    == (max(written, read) > word.low_bits(@data_bits) or (read & ~written).count_ones() >= 2)
  claim @data_bits == old @data_bits and @reads == old @reads + Int(succeeds)

  // Each wrong correction becomes a clue, and nothing else does.
  claim every clue: Clue {
    @clues.has(clue)
      == ((old @clues).has(clue) or (succeeds and clue.written == written and clue.read == read))
  }

  // Each other read that came back wrong becomes a loss.
  claim if succeeds and read != written and read | written == written {
    @losses == old @losses + [Loss { written, read, line_number }]
  } else {
    @losses == old @losses
  }

  if (written | read).bit_width() > @data_bits { fail BadLine.too_wide }
  if (read & ~written).count_ones() > 1 { fail BadLine.several_flips }

  @reads += 1
  if observe(written, read) is some(clue) {
    @clues.add(clue)
  } else if read != written {
    @losses.push(Loss { written, read, line_number })
  }
}

// Returns the losses that no leak could cause under this code, in the log's order.
pub fn Logbook.impossible_losses(self, code: Code) -> List<Loss> {
  claim result == @losses.filter(loss => not code.can_give(loss.written, loss.read))

  @losses.filter(loss => not code.can_lose(loss.written, loss.read))
}

// Returns the field and what follows it, each without the blanks before it. A list of all the
// fields could take many times the memory of the line.
fn first_field(text: [u8]) -> ([u8], [u8]) {
  rest = text[text.skip(0, blanks)..]
  end = rest.find_in(blanks) else rest.size
  (rest[..end], rest[rest.skip(end, blanks)..])
}

fn parse_word(field: [u8]) -> Word { word.from_hex(field) else fail BadLine.malformed }
