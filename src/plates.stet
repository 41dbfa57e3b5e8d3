// License plates, and the slips that drivers make when they type one.
import unicode

// A plate in capitals, without spaces or punctuation. It's empty if none was recorded.
pub type Plate { pub readonly text: Text }

pub fn Plate.new(written: Str) -> Plate {
  var text = ""
  for char in unicode.upper(unicode.nfkc(written)).chars {
    if unicode.is_letter(char) or unicode.is_digit(char) { text.push_char(char) }
  }

  Plate { text }
}

pub fn Plate.is_missing(self) -> Bool {
  // Claims ask this too, so it needs one of its own.
  claim result == (@text == "")

  @text.is_empty()
}

// Gives each byte a shape, which it shares with the characters that it's mistaken for.
pub type Lookalikes { shapes: [u8; 256] }

pub type BadLookalike = not_letter_or_digit | repeated(Char)

// Each group, such as "0OQ", lists characters that look like one another.
pub fn Lookalikes.new(groups: [Text]) -> Lookalikes {
  claim if succeeds {
    every a: u8 {
      every b: u8 {
        result.are_alike(a, b) == (a == b or share_a_group(a, b, groups))
      }
    }
  }

  var shapes = [u8(0); 256], grouped = Set<u8>()
  for byte in 0..256 { shapes[byte] = u8(byte) }
  for at, group in groups {
    invariant every a: u8 {
      if grouped.has(a) { grouped.has(shapes[a]) } else { shapes[a] == a }
    }

    invariant every a: u8 {
      every b: u8 {
        (shapes[a] == shapes[b]) == (a == b or share_a_group(a, b, groups[..at]))
      }
    }

    members = group.upper_ascii()
    spec earlier_shapes = shapes
    spec earlier = grouped
    for count, byte in members.bytes {
      invariant every a: u8 {
        if members.bytes[..count].has(a) {
          grouped.has(a) and not earlier.has(a) and shapes[a] == members[0]
        } else {
          grouped.has(a) == earlier.has(a) and shapes[a] == earlier_shapes[a]
        }
      }

      if not (byte.is_letter() or byte.is_digit()) { fail BadLookalike.not_letter_or_digit }
      if grouped.has(byte) { fail BadLookalike.repeated(Char(byte)) }
      grouped.add(byte)
      shapes[byte] = members[0]
    }
  }

  Lookalikes { shapes }
}

spec fn share_a_group(a: u8, b: u8, groups: [Text]) -> Bool {
  any group in groups { is_in_group(a, group) and is_in_group(b, group) }
}

spec fn is_in_group(byte: u8, group: [u8]) -> Bool {
  any member in group { member.upper_ascii() == byte }
}

fn Lookalikes.are_alike(self, a: u8, b: u8) -> Bool { @shapes[a] == @shapes[b] }

// How a typed plate differs from a car's.
pub table Likeness      | slips: Int {
  exact                 | 0
  lookalike             | 1
  swapped               | 1
  swapped_and_lookalike | 2
}

// Defines a near match. It may have any number of lookalike characters, and one pair of adjacent
// digits in the wrong order.
pub spec fn Lookalikes.likeness(self, car: Plate, typed: Plate) -> Likeness? {
  opaque
  (actual, entered) = (car.text.bytes, typed.text.bytes)
  if car.is_missing() or actual.size != entered.size { return none }
  if actual == entered { return :exact }
  if every i in 0..actual.size { @are_alike(actual[i], entered[i]) } { return :lookalike }
  if any at in 0..actual.size - 1 { is_swap_at(actual, entered, at) } { return :swapped }
  if any at in 0..actual.size - 1 { @is_like_swap_at(actual, entered, at) } {
    return :swapped_and_lookalike
  }

  none
}

// Says whether swapping the digit at this position with the next gives just what was entered.
spec fn is_swap_at(actual: [u8], entered: [u8], at: Int) -> Bool {
  actual.size == entered.size
    and has_two_digits_at(actual, at)
    and every i in 0..actual.size { actual[swapped_position(i, at)] == entered[i] }
}

// The same, allowing for lookalikes.
spec fn Lookalikes.is_like_swap_at(self, actual: [u8], entered: [u8], at: Int) -> Bool {
  actual.size == entered.size
    and has_two_digits_at(actual, at)
    and every i in 0..actual.size { @are_alike(actual[swapped_position(i, at)], entered[i]) }
}

spec fn has_two_digits_at(plate: [u8], at: Int) -> Bool {
  0 <= at < plate.size - 1 and plate[at] is '0'..='9' and plate[at + 1] is '0'..='9'
}

spec fn swapped_position(position: Int, at: Int) -> Int {
  if position == at { at + 1 } else if position == at + 1 { at } else { position }
}

// Returns none unless `typed` is the car's plate or a near match.
pub fn Lookalikes.compare(self, car: Plate, typed: Plate) -> Likeness? {
  claim result == @likeness(car, typed)
  claim (result == :exact) == (car == typed and not car.is_missing())

  (actual, entered) = (car.text.bytes, typed.text.bytes)
  if car.is_missing() or actual.size != entered.size { return none }
  if actual == entered { return :exact }

  at = @first_difference(actual, entered) else return :lookalike
  rest = at + 2
  if rest > actual.size or not (actual[at].is_digit() and actual[at + 1].is_digit()) { return none }
  if not (@are_alike(actual[at], entered[at + 1]) and @are_alike(actual[at + 1], entered[at])) {
    return none
  }

  if @first_difference(actual[rest..], entered[rest..]) is not none { return none }
  is_only_swapped = actual[..at] == entered[..at]
    and actual[rest..] == entered[rest..]
    and actual[at] == entered[at + 1]
    and actual[at + 1] == entered[at]
  if is_only_swapped { :swapped } else { :swapped_and_lookalike }
}

// A plate shares its key with all of its near matches, and with a few other plates.
pub type FilingKey = List<u8>

pub fn Lookalikes.filing_key(self, plate: Plate) -> FilingKey {
  plate.text.bytes.map(byte => @shapes[byte]).sorted()
}

// Returns the first position whose two characters don't look alike.
fn Lookalikes.first_difference(self, a: [u8], b: [u8]) -> Size? {
  require a.size == b.size
  claim if result is some(at) { at < a.size and not @are_alike(a[at], b[at]) }
  claim every at in 0..(result else a.size) { @are_alike(a[at], b[at]) }

  for at in 0..a.size {
    if not @are_alike(a[at], b[at]) { return at }
  }

  none
}

pub proof fn near_matches_share_a_key(lookalikes: Lookalikes, car: Plate, typed: Plate) {
  claim if lookalikes.likeness(car, typed) is not none {
    lookalikes.filing_key(car) == lookalikes.filing_key(typed)
  }

  if lookalikes.compare(car, typed) is none { return }
  actual = car.text.bytes.map(byte => lookalikes.shapes[byte])
  entered = typed.text.bytes.map(byte => lookalikes.shapes[byte])

  prove is_permutation(entered, actual)
  prove entered.sorted() == actual.sorted()
}
