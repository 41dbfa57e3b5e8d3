// License plates, and the slips that drivers make when they type one.
import unicode

// A plate in capitals, without spaces or punctuation. It's empty if none was recorded.
pub type Plate { pub readonly text: Text }

pub fn Plate.new(written: Str) -> Plate {
  var text = ""
  for char in unicode.upper(unicode.nfkc(written)).chars {
    if unicode.is_letter(char) or unicode.is_digit(char) { text.push_char(char) }
  }

  Plate { text }
}

pub fn Plate.is_missing(self) -> Bool { @text.is_empty() }

// Gives each byte a shape, which it shares with the characters that it's mistaken for.
pub type Lookalikes { shapes: [u8; 256] }

pub type BadLookalike = not_letter_or_digit | repeated(Char)

// Each group, such as "0OQ", lists characters that look like one another.
pub fn Lookalikes.new(groups: [Text]) -> Lookalikes {
  var shapes = [u8(0); 256], grouped = Set<u8>()
  for byte in 0..256 { shapes[byte] = u8(byte) }
  for group in groups {
    members = group.upper_ascii()
    for byte in members.bytes {
      if not (byte.is_letter() or byte.is_digit()) { fail BadLookalike.not_letter_or_digit }
      if grouped.has(byte) { fail BadLookalike.repeated(Char(byte)) }
      grouped.add(byte)
      shapes[byte] = members[0]
    }
  }

  Lookalikes { shapes }
}

fn Lookalikes.are_alike(self, a: u8, b: u8) -> Bool { @shapes[a] == @shapes[b] }

// How a typed plate differs from a car's.
pub table Likeness      | slips: Int {
  exact                 | 0
  lookalike             | 1
  swapped               | 1
  swapped_and_lookalike | 2
}

// Returns none unless `typed` is the car's plate or a near match. A near match may have any number
// of lookalike characters, and one pair of adjacent digits in the wrong order.
pub fn Lookalikes.compare(self, car: Plate, typed: Plate) -> Likeness? {
  claim (result == :exact) == (car == typed and not car.is_missing())

  (actual, entered) = (car.text.bytes, typed.text.bytes)
  if car.is_missing() or actual.size != entered.size { return none }
  if actual == entered { return :exact }

  at = @first_difference(actual, entered) else return :lookalike
  rest = at + 2
  if rest > actual.size or not (actual[at].is_digit() and actual[at + 1].is_digit()) { return none }
  if not (@are_alike(actual[at], entered[at + 1]) and @are_alike(actual[at + 1], entered[at])) {
    return none
  }

  if @first_difference(actual[rest..], entered[rest..]) is not none { return none }
  is_only_swapped = actual[..at] == entered[..at]
    and actual[rest..] == entered[rest..]
    and actual[at] == entered[at + 1]
    and actual[at + 1] == entered[at]
  if is_only_swapped { :swapped } else { :swapped_and_lookalike }
}

// Returns a key that a plate shares with all of its near matches, and with a few other plates.
pub fn Lookalikes.filing_key(self, plate: Plate) -> List<u8> {
  plate.text.bytes.map(byte => @shapes[byte]).sorted()
}

// Returns the first position whose two characters don't look alike.
fn Lookalikes.first_difference(self, a: [u8], b: [u8]) -> Size? {
  require a.size == b.size
  claim if result is some(at) { at < a.size and not @are_alike(a[at], b[at]) }
  claim every at in 0..(result else a.size) { @are_alike(a[at], b[at]) }

  for at in 0..a.size {
    if not @are_alike(a[at], b[at]) { return at }
  }

  none
}

pub proof fn near_matches_share_a_key(lookalikes: Lookalikes, car: Plate, typed: Plate) {
  claim if lookalikes.compare(car, typed) is not none {
    lookalikes.filing_key(car) == lookalikes.filing_key(typed)
  }

  if lookalikes.compare(car, typed) is none { return }
  actual = car.text.bytes.map(byte => lookalikes.shapes[byte])
  entered = typed.text.bytes.map(byte => lookalikes.shapes[byte])

  prove is_permutation(entered, actual)
  prove entered.sorted() == actual.sorted()
}
