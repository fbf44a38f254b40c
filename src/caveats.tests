import ./helpers { book_of }
import ./sifting { usual_limits }

fn caveats_of(book: Logbook, check_bits: CheckBits?, unended_line: Size? = none) -> List<Caveat> {
  find(book, unended_line, solve(book, check_bits, 4, 1_000_000, usual_limits))
}

test "an enclosing code is only named if every size was searched" {
  book = Logbook(3)  // All seven masks are candidates, and together they make a code.
  expect caveats_of(book, none) == [:enclosed(7)]
  expect caveats_of(book, each(4, 5, 6)).is_empty()
  expect caveats_of(book, 7) == [:spare_check_bit(7)]
}

test "a read is only called impossible under a settled code, but any log may be cut short" {
  book = book_of([(0x5, 0xc), (0x7, 0x6)], data_bits: 4)
  first = Loss { written: 0x7, read: 0x6, line_number: 2 }
  expect caveats_of(book, 3, unended_line: 2) == [:impossible_reads(1, first), :cut_short(2)]
  expect caveats_of(book, 4, unended_line: 2) == [:cut_short(2)]
}
