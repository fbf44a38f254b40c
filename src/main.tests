// These tests run the real main on a simulated machine.
import system
import server/scenarios { start_command }
import ./helpers { Piece, log_of, some_code }

pub fn with_tool(scene: fn()) { scenarios.run(main, autostart: false, scene) }

test "lost output gives exit code 3" with scenarios {
  with_tool(() => {
    process = start_command("--data-bits 4")
    process.close_output()
    expect process.wait_for_exit(1m) == 3
  })
}

test "a settled run's reads settle on the same code, within its steps and any limits" (seed: u32) {
  set_time_limit(120s)
  var rng = random.new(seed)
  secret = some_code(edit rng)
  shape = secret.shape()
  var memory = Chip(secret, 50, random.stream(seed, 1)), book = Logbook(shape.data_bits)
  budget = finder.Budget { reads: rng.below(600), steps: 20_000, codes: 1 + rng.below(3) }
  finding = finder.find_code(shape, budget, edit rng, written => {
    read = memory.probe(written)
    line = report.log_line(written, read, shape.data_bits)
    book.add_line(line, book.reads + 1) catch _ { panic("refused") }
    read
  })

  expect book.reads == finding.reads and book.clues.keys() == finding.sieve.clues.keys()
  if finding.verdict is :only_code {
    no_room = solver.Limits { candidates: 0, trials: 0 }
    solution = solver.solve(book, shape.check_bits, budget.codes, finding.steps, no_room)
    expect solution.verdict == :only_code and solution.codes == [secret]
  }
}

test "a log has the same lines as io finds, even across its chunks" (
  pieces: List<Piece>,
  repeats: u8,
) with Fs, Disk, FileInfo, FileControl = system.FakeDisk.new() {
  log = log_of(pieces).repeat(1 + Int(repeats))
  io.save("chip.log", log)
  var lines = List<List<u8>>(), expected = List<List<u8>>()
  ends_in_lf = for_each_line("chip.log", line => lines.push(line))
  io.reader("chip.log").each_line(line => expected.push(line))

  // A byte-order mark alone is no line to io, but it's one without an ending here.
  if log == byte_order_mark { expected = [[]] }
  expect lines == expected and ends_in_lf == (log.is_empty() or log.ends_with("\n"))
}
