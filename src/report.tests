import ./finder { Verdict }

fn hamming() -> Code { Code([0b1011, 0b1101, 0b1110]) }

test "only a finished search is worded as settled" {
  finding = Finding {
    verdict: each(Verdict.all),
    codes: [hamming()],
    sieve: Sieve(),
    reads: 1,
    steps: 2,
  }

  text = simulation_verdict(finding, Budget { reads: 1, steps: 2, codes: 1 })
  is_finished = finding.verdict is :only_code
  expect text.contains("only") == is_finished
  expect text.starts_with(if is_finished { "Settled" } else { "Not settled" })
}

test "a large count of codes has commas" {
  codes = List.filled(1234, hamming())
  finding = Finding { verdict: :tied, codes, sieve: Sieve(), reads: 0, steps: 2 }
  expect simulation_verdict(finding, Budget { reads: 0, steps: 2, codes: 9999 })
    .contains("Exactly 1,234 codes explain")
}

test "an equation's row has its highest data bit first, as its mask does" {
  expect equations(hamming(), 2, false)
    == "Code 2:\n  c0  0xb  #.##\n  c1  0xd  ##.#\n  c2  0xe  ###.\n"
}

test "a failure can have several explanations, or none" {
  data_bits = hamming().shape().data_bits
  expect explanations(Failure { written: 0b0001, read: 0 }, [hamming()], data_bits).lines() == [
    "Failure: wrote 0x1, read 0x0, so d0 came back wrong.",
    "  Under code 1, one of these 4 sets of cells leaked:",
    "    c0 c1",
    "    d0 c0",
    "    d0 c1",
    "    d0 c0 c1",
  ]
  impossible = Failure { written: 0, read: 0b1000 }
  expect explanations(impossible, [hamming()], data_bits).ends_with("no leak could cause it.\n")
  expect explanations(impossible, [], data_bits)
    .ends_with("It can't be explained without a code.\n")
}

expect fault_text(Fault { data: 0x8000_0000_0000_0001, checks: 0x81 }) == "d0 d63 c0 c7"
