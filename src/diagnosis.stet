// Works back from what a tester saw to the cells that leaked.
import ./clue { Clue }
import ./code { Code, Fault }
import ./word { Word, bit }

pub data Failure { written: Word, read: Word }

// A report explains the failure that was given, or else the last wrong correction.
pub fn failure_to_explain(given: Failure?, clues: Set<Clue>) -> Failure? {
  given else clues.keys().last().map(clue => Failure { written: clue.written, read: clue.read })
}

// Lists every set of leaks that gives the failure under this code, those with fewest cells first.
pub fn raw_faults(code: Code, failure: Failure) -> List<Fault> {
  // This doesn't use `is_caused_by`, so that a slip there can't change the claim too.
  claim every fault: Fault {
    result.has(fault)
      == (code.can_leak(failure.written, fault)
        and code.read_back(failure.written, fault) == failure.read)
  }

  claim result.all_distinct(fault => fault)

  // The decoder flips one data bit at most, so the cells held what was read, or one bit off it.
  var faults = faults_leaving(code, failure, failure.read)
  prove every later in 0..64 {
    failure.written ^ (failure.read ^ bit(later)) != failure.written ^ failure.read
  }

  for flipped in 0..code.shape().data_bits {
    invariant every fault in faults { failure.is_caused_by(code, fault) }
    invariant faults.all_distinct(fault => fault)
    invariant every fault in faults {
      every later in flipped..64 { fault.data != failure.written ^ (failure.read ^ bit(later)) }
    }

    invariant every fault: Fault {
      if failure.is_caused_by(code, fault)
          and (code.blamed_bit(failure.written, fault) else -1) < flipped {
        faults.has(fault)
      }
    }

    more = faults_leaving(code, failure, failure.read ^ bit(flipped))
    prove every later in flipped + 1..64 {
      failure.written ^ (failure.read ^ bit(later))
        != failure.written ^ (failure.read ^ bit(flipped))
    }

    faults.append(more)
  }

  faults.sort_by(fault => (fault.cell_count(), fault.data, fault.checks))
  faults
}

// Lists the faults that give the failure, and leave `held` in the data cells.
fn faults_leaving(code: Code, failure: Failure, held: Word) -> List<Fault> {
  claim every fault: Fault {
    result.has(fault)
      == (fault.data == failure.written ^ held and failure.is_caused_by(code, fault))
  }

  claim result.all_distinct(fault => fault)

  var faults = List<Fault>()
  for checks in 0..256 {
    invariant every fault: Fault {
      faults.has(fault)
        == (fault.checks < checks
          and fault.data == failure.written ^ held
          and failure.is_caused_by(code, fault))
    }

    fault = Fault { data: failure.written ^ held, checks: u8(checks) }
    if failure.is_caused_by(code, fault) { faults.push(fault) }
  }

  faults
}

fn Failure.is_caused_by(self, code: Code, fault: Fault) -> Bool {
  claim if result {
    fault.data
      == @written
        ^ (if code.blamed_bit(@written, fault) is some(blamed) {
          @read ^ bit(blamed)
        } else {
          @read
        })
  }

  code.can_leak(@written, fault) and code.read_back(@written, fault) == @read
}
