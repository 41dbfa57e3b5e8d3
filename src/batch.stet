// Decides a whole file of citations.
import ./city { City }
import ./decision { Decision, decide }
import ./records { Citation, Payment }

pub data Ruling { citation: Citation, decision: Decision }

pub fn decide_all(citations: [Citation], payments: [Payment], city: City) -> List<Ruling> {
  // Each citation gets exactly one outcome.
  claim result.map(ruling => ruling.citation) == citations

  citations.map(citation => Ruling { citation, decision: decide(citation, payments, city) })
}
