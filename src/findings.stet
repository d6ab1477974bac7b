// Picks out the part of an audit that's printed: all of it, or what concerns one domain.
import ./notes { Note }
import ./pages { Domain }
import ./runs { Run }
import ./verifier { Audit }

// `is_isolated` and `mapping_count` are the whole table's. So a table may fail with no runs here.
pub data Findings {
  domain: Domain?,
  is_isolated: Bool,
  mapping_count: Size,
  runs: List<Run>,
  notes: List<Note>,
}

// It has the audit's verdict, and just those of its runs and notes that concern the domain, in the
// audit's order. With no domain, it has them all.
pub spec fn Findings.is_part_of(self, audit: Audit) -> Bool {
  @is_isolated == audit.runs.is_empty()
    and @mapping_count == audit.mapping_count
    and match @domain {
      none => @runs == audit.runs and @notes == audit.notes
      some(own) => {
        @runs == audit.runs.filter(
          run => run.alias.first.domain == own or run.alias.second.domain == own
        )
          and @notes
            == audit.notes.filter(note => note.line.domain == own or note.line.partner == own)
      }
    }
}

pub fn Findings.new(take audit: Audit, domain: Domain?) -> Findings {
  claim result.domain == domain and result.is_part_of(old audit)

  is_isolated = audit.runs.is_empty()
  if domain is some(own) {
    audit.runs.retain(run => run.alias.first.domain == own or run.alias.second.domain == own)
    audit.notes.retain(note => note.line.domain == own or note.line.partner == own)
  }

  Audit { mapping_count, runs: listed, notes: noted } = take audit
  Findings { domain, is_isolated, mapping_count, runs: listed, notes: noted }
}
