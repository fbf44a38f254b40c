// What the reads in a tester's log add up to. log_file.stet has the log's format.
import ./clue { Clue, observe }
import ./code { Code, DataBits }
import ./word { Word }

// A read that's wrong, but is no clue, since no 0 came back as a 1.
pub data Loss { written: Word, read: Word, line_number: Size } where read & ~written == 0

// What a log says. The clues are in the order that they first appeared. The losses keep their
// repeats, since a wide chip seldom has any, and looking for them would triple a long log's time.
pub type Logbook {
  pub readonly data_bits: DataBits,
  pub readonly reads: Size = 0,
  pub readonly clues: Set<Clue> = Set(),
  pub readonly losses: List<Loss> = [],
}
  claim every clue in @clues { clue.width() <= @data_bits }

pub table BadRead | message: LogLine {
  too_wide        | "a word is wider than the chip"
  several_flips   | "two or more 0s came back as 1s, and a decoder only flips one bit"
}

pub fn Logbook.new(data_bits: DataBits) -> Logbook { Logbook { data_bits } }

pub fn Logbook.add_read(edit self, written: Word, read: Word, line_number: Size) {
  claim fails
    == (max(written, read) > word.low_bits(@data_bits) or (read & ~written).count_ones() >= 2)
  claim @data_bits == old @data_bits and @reads == old @reads + Int(succeeds)

  // Each wrong correction becomes a clue, and nothing else does.
  claim every clue: Clue {
    @clues.has(clue)
      == ((old @clues).has(clue) or (succeeds and clue.written == written and clue.read == read))
  }

  // Each other read that came back wrong becomes a loss.
  claim if succeeds and read != written and read | written == written {
    @losses == old @losses + [Loss { written, read, line_number }]
  } else {
    @losses == old @losses
  }

  if (written | read).bit_width() > @data_bits { fail BadRead.too_wide }
  if (read & ~written).count_ones() > 1 { fail BadRead.several_flips }

  @reads += 1
  if observe(written, read) is some(clue) {
    @clues.add(clue)
  } else if read != written {
    @losses.push(Loss { written, read, line_number })
  }
}

// Returns the losses that no leak could cause under this code, in the log's order.
pub fn Logbook.impossible_losses(self, code: Code) -> List<Loss> {
  claim result == @losses.filter(loss => not code.can_give(loss.written, loss.read))

  @losses.filter(loss => not code.can_lose(loss.written, loss.read))
}
