// Whether a whole table passes. The plain check, --all and --domain each end in one of these.
import ./counterexamples { Counterexample, is_isolated, is_real }
import ./declarations { Declaration }
import ./pages { Mapping }
import ./shares { Shares }

pub type Verdict = isolated(mapping_count: Size) | aliased(Counterexample)

pub fn Verdict.passes(self) -> Bool { self is :isolated(_) }

pub spec fn Verdict.is_right_about(self, mappings: [Mapping], lines: [Declaration]) -> Bool {
  @passes() == is_isolated(lines, mappings) and match self {
    :isolated(mapping_count) => mapping_count == mappings.size
    :aliased(example) => is_real(lines, mappings, example)
  }
}

// The plain check. It stops at the first counterexample, however many there are.
pub fn Verdict.of(mappings: [Mapping], shares: Shares) -> Verdict {
  claim result.is_right_about(mappings, shares.declarations)

  :aliased(counterexamples.find(mappings, shares) else return :isolated(mappings.size))
}
