// What the city and its payment vendors recorded.
import ./plates { Plate }

// A time that a record gives, in minutes since 1970. The range has room for the years 0 to 9999.
pub type Time = Int where -(1 << 33) <= it <= 1 << 33

pub data Citation {
  id: Text,
  plate: Plate,
  // This is just for the report. It keeps a placeholder's word, which `plate` doesn't.
  shown_plate: Text,
  zone: Text,
  issued: Time,
  offense: Text,
}

pub type Source = meter | phone

// A row of a payment file. It may have no minutes, and a later row may replace it.
pub data PaymentRow { id: Text, source: Source, plate: Plate, zone: Text, start: Time, end: Time }
  where start <= end

// A paid session. An extension is a session of its own.
pub data Payment { id: Text, source: Source, plate: Plate, zone: Text, start: Time, end: Time }
  where start < end

// A plate that an officer or a camera saw parked.
pub data Sighting { plate: Plate, zone: Text, seen: Time }

// A citation shows that its car was there, whatever the offense.
pub fn Citation.sighting(self) -> Sighting {
  Sighting { plate: @plate, zone: @zone, seen: @issued }
}
