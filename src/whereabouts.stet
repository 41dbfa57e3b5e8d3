// Files sightings by plate, zone and time, so that no question about them has to read them all.
import ./coverage { Span }
import ./plates { Plate }
import ./records { Sighting, Time }

// The times at which one car was seen in one zone.
pub type Place { pub readonly zone: Text, pub readonly times: List<Time> }
  claim @times.is_sorted()

pub fn Place.first_from(self, minute: Int) -> Time? {
  @times.get(@times.partition_point(time => time < minute))
}

pub fn Place.last_before(self, minute: Int) -> Time? {
  @times.get(@times.partition_point(time => time < minute) - 1)
}

pub fn Place.has_time_in(self, span: Span) -> Bool {
  @first_from(span.start) is some(time) and time < span.end
}

// Only claims can read the list of sightings, so code can't go through it for each payment.
pub type Whereabouts {
  pub readonly sightings: ProofOnly<List<Sighting>>,
  pub readonly by_plate: Map<Plate, List<Place>>,
}

pub fn Whereabouts.new(sightings: [Sighting]) -> Whereabouts {
  var times = Map<Plate, Map<Text, List<Time>>>()
  for it in sightings {
    times.get_or_insert(it.plate, Map()).get_or_insert(it.zone, []).push(it.seen)
  }

  var by_plate = Map<Plate, List<Place>>()
  for plate, by_zone in times {
    by_plate[plate] = by_zone.map((zone, seen) => Place { zone, times: seen.sorted() })
  }

  Whereabouts { sightings: proof_only(sightings), by_plate }
}

pub fn Whereabouts.places(self, plate: Plate) -> [Place] {
  places = @by_plate.get(plate) else return []
  places
}
