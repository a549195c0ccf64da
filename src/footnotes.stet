// Moves each footnote to the places that cite it. So far it leaves them where they are.
import ./destinations { Runbook }

pub fn cite(runbooks: [Runbook]) -> List<Runbook> { runbooks }
