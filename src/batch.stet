// Decides a whole file of citations.
import ./city { City }
import ./decision { Decision, decide }
import ./records { Citation, Payment, Sighting }

pub data Ruling { citation: Citation, decision: Decision }

pub fn decide_all(
  citations: [Citation],
  payments: [Payment],
  sightings: [Sighting],
  city: City,
) -> List<Ruling> {
  // Each citation gets exactly one outcome.
  claim result.map(ruling => ruling.citation) == citations

  seen = citations.map(citation => citation.sighting()) + sightings
  citations.map(citation => Ruling { citation, decision: decide(citation, payments, seen, city) })
}
