// Works back from what a tester saw to the cells that leaked.
import ./code { Code, Fault }
import ./word { Word, bit }

pub data Failure { written: Word, read: Word }

// Lists every set of leaks that gives the failure under this code, those with fewest cells first.
pub fn raw_faults(code: Code, failure: Failure) -> List<Fault> {
  // The decoder flips one data bit at most, so the cells held what was read, or one bit off it.
  var faults = faults_leaving(code, failure, failure.read)
  for flipped in 0..code.shape().data_bits {
    faults.append(faults_leaving(code, failure, failure.read ^ bit(flipped)))
  }

  faults.sort_by(fault => (fault.cell_count(), fault.data, fault.checks))
  faults
}

// Lists the faults that give the failure, and leave `held` in the data cells.
fn faults_leaving(code: Code, failure: Failure, held: Word) -> List<Fault> {
  var faults = List<Fault>()
  for checks in 0..256 {
    fault = Fault { data: failure.written ^ held, checks: u8(checks) }
    if failure.is_caused_by(code, fault) { faults.push(fault) }
  }

  faults
}

fn Failure.is_caused_by(self, code: Code, fault: Fault) -> Bool {
  code.can_leak(@written, fault) and code.read_back(@written, fault) == @read
}
