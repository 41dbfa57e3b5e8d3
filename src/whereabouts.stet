// Files sightings by plate, zone and time, so that no question about them has to read them all.
import ./coverage { Span }
import ./plates { Plate }
import ./records { Sighting, Time }

// The times at which one car was seen in one zone.
pub type Place { pub readonly zone: Text, pub readonly times: List<Time> }
  claim @times.size > 0 and @times.is_sorted()

pub fn Place.first_from(self, minute: Int) -> Time? {
  claim if result is some(first) { minute <= first and @times.has(first) }
  claim every time in @times { time < minute or (result is some(first) and first <= time) }

  @times.get(@times.partition_point(time => time < minute))
}

pub fn Place.last_before(self, minute: Int) -> Time? {
  claim if result is some(last) { last < minute and @times.has(last) }
  claim every time in @times { minute <= time or (result is some(last) and time <= last) }

  @times.get(@times.partition_point(time => time < minute) - 1)
}

pub fn Place.has_time_in(self, span: Span) -> Bool {
  claim result == any time in @times { span.has(time) }

  @first_from(span.start) is some(time) and time < span.end
}

// Only claims can read the list of sightings, so code can't go through it for each payment.
pub type Whereabouts {
  pub readonly sightings: ProofOnly<List<Sighting>>,
  pub readonly by_plate: Map<Plate, List<Place>>,
}
  // No sighting is lost, and none is made up.
  claim every it in @sightings { is_filed(it, @by_plate) }
  claim every plate, places in @by_plate {
    every place in places {
      every seen in place.times { @sightings.has(Sighting { plate, zone: place.zone, seen }) }
    }
  }

spec fn is_filed(sighting: Sighting, by_plate: Map<Plate, List<Place>>) -> Bool {
  by_plate.get(sighting.plate) is some(places) and any place in places {
    place.zone == sighting.zone and place.times.has(sighting.seen)
  }
}

pub fn Whereabouts.new(sightings: [Sighting]) -> Whereabouts {
  claim result.sightings == sightings

  var times = Map<Plate, Map<Text, List<Time>>>()
  for at, it in sightings {
    invariant every done in sightings[..at] {
      times.get(done.plate) is some(by_zone)
        and by_zone.get(done.zone) is some(filed)
        and filed.has(done.seen)
    }

    invariant every plate, by_zone in times {
      every zone, filed in by_zone {
        filed.size > 0 and every seen in filed { sightings.has(Sighting { plate, zone, seen }) }
      }
    }

    times.get_or_insert(it.plate, Map()).get_or_insert(it.zone, []).push(it.seen)
  }

  var by_plate = Map<Plate, List<Place>>()
  for plate, by_zone in times {
    invariant every it in sightings { _rest.has(it.plate) or is_filed(it, by_plate) }

    by_plate[plate] = places_of(by_zone)
  }

  Whereabouts { sightings: proof_only(sightings), by_plate }
}

fn places_of(times: Map<Text, List<Time>>) -> List<Place> {
  proved require every _, filed in times { filed.size > 0 }
  claim every zone, filed in times {
    every seen in filed {
      any place in result { place.zone == zone and place.times.has(seen) }
    }
  }

  claim every place in result {
    times.get(place.zone) is some(filed) and every seen in place.times { filed.has(seen) }
  }

  times.map((zone, filed) => Place { zone, times: filed.sorted() })
}

pub fn Whereabouts.places(self, plate: Plate) -> [Place] {
  claim every it in @sightings {
    if it.plate == plate {
      any place in result { place.zone == it.zone and place.times.has(it.seen) }
    }
  }

  claim every place in result {
    every seen in place.times { @sightings.has(Sighting { plate, zone: place.zone, seen }) }
  }

  places = @by_plate.get(plate) else return []
  places
}
