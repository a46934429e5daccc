// Puts both kinds of finding in one ranking.
import ./catalog { Catalog }
import ./interruption_ranking { rank_interruptions }
import ./interruptions { InterruptionEvidence }
import ./ordering_ranking { rank_orderings }
import ./orderings { OrderingEvidence }
import ./runs { Run }

pub type Finding = ordering(OrderingEvidence) | interruption(InterruptionEvidence)

pub fn Finding.separation(self) -> Int {
  match self {
    :ordering(found) => found.separation()
    :interruption(found) => found.separation()
  }
}

// Returns the orderings, and with `between` the interruptions too, best first.
pub fn rank_findings(catalog: Catalog, runs: [Run], between: Bool) -> List<Finding> {
  var findings = List<Finding>()
  for found in take rank_orderings(catalog, runs) { findings.push(:ordering(found)) }
  if between {
    for found in take rank_interruptions(catalog, runs) { findings.push(:interruption(found)) }
  }

  // The sort is stable, so in a tie orderings come first, and each kind keeps its own order.
  findings.sort_by(finding => -finding.separation())
  findings
}
