fn usual() -> Lookalikes { Lookalikes(["0OQ", "1IL", "5s", "8B"]) }

fn likeness(car: Str, typed: Str) -> Likeness? { usual().compare(Plate(car), Plate(typed)) }

test "case, spaces and punctuation aren't part of a plate" {
  expect Plate(" abc-12.3 ").text == "ABC123"
  expect Plate("mü\u{a0}ａb–12").text == "MÜAB12"
  expect Plate(" - ").is_missing()
  expect likeness("ABC 123", "abc-123") == :exact
}

test "lookalike characters are a near match" {
  expect likeness("ABC100", "ABC1OO") == :lookalike
  expect likeness("BOSS1", "8055L") == :lookalike
  expect likeness("AO1", "AQ1") == :lookalike
}

test "one pair of adjacent digits may be swapped" {
  expect likeness("ABC123", "ABC132") == :swapped
  expect likeness("123ABC", "213ABC") == :swapped
  expect likeness("ABC123", "A8C132") == :swapped_and_lookalike
  expect likeness("ABC120", "ABC1O2") == :swapped_and_lookalike
}

test "any other difference is another plate" {
  typed = each("ABC1235", "ABC3214", "ABC2143", "ACB1234", "AB1C234", "ABC123", "ABC12345", "")
  expect likeness("ABC1234", typed) is none
}

test "a missing plate matches nothing" { expect likeness("", "") is none }

test "a group has letters and digits that are in no other group" {
  expect Lookalikes(["0O", "oQ"]) fails BadLookalike.repeated('O')
  expect Lookalikes([each("0-", "0Ø")]) fails BadLookalike.not_letter_or_digit
}

fn every_text(size: Int, chars: [Str]) -> List<Text> {
  var texts: List<Text> = [""]
  for _ in 0..size {
    texts = texts.flat_map(text => chars.map(char => text + char))
  }

  Set.of(texts).keys()
}

// It takes four characters to have two swaps, or a swap with a slip on each side of it.
fn small_plates() -> List<Text> {
  every_text(3, ["", "0", "O", "1", "I", "2", "A"]) + every_text(4, ["0", "O", "1", "2"])
}

fn look(plate: Str) -> Text { plate.replace("O", "0").replace("I", "1") }

// Tries every swap, where the real code goes straight to the first difference.
fn slow_likeness(car: Str, typed: Str) -> Likeness? {
  if car.is_empty() { return none }
  if car == typed { return :exact }
  if look(car) == look(typed) { return :lookalike }
  for at in 1..car.size {
    if not (car[at - 1].is_digit() and car[at].is_digit()) { continue }
    swapped = "{car[..at - 1]}{Char(car[at])}{Char(car[at - 1])}{car[at + 1..]}"
    if swapped == typed { return :swapped }
    if look(swapped) == look(typed) { return :swapped_and_lookalike }
  }

  none
}

test "all small plates compare as a slow model says" {
  (lookalikes, all) = (usual(), small_plates())
  for car in all {
    for typed in all {
      expect lookalikes.compare(Plate(car), Plate(typed)) == slow_likeness(car, typed)
    }
  }
}

const drawn_chars = "0O1I239A"
type DrawnChar = Int where 0 <= it < 8
type Position = Int where 0 <= it < 8

type Slip =
  | swap(Position, Position)
  | swap_with_next(Position)
  | misread(Position)
  | retype(Position, DrawnChar)

table misread(char: u8) -> u8 {
  '0'  => 'O'
  'O'  => '0'
  '1'  => 'I'
  'I'  => '1'
  else => char
}

test "a long plate with a few slips compares as the model says" (
  drawn: [DrawnChar; 8],
  slips: [Slip; 4],
) {
  var bytes = drawn.map(index => drawn_chars[index])
  car = bytes.utf8_lossy()
  for slip in slips {
    match slip {
      :swap(a, b) => bytes.swap(a, b)
      :swap_with_next(at) => bytes.swap(at, (at + 1) % 8)
      :misread(at) => bytes[at] = misread(bytes[at])
      :retype(at, index) => bytes[at] = drawn_chars[index]
    }

    typed = bytes.utf8_lossy()
    expect likeness(car, typed) == slow_likeness(car, typed)
  }
}

test "near matches are filed together" {
  (lookalikes, all) = (usual(), small_plates().map(text => Plate(text)))
  for car in all {
    for typed in all {
      if lookalikes.compare(car, typed) is none { continue }
      expect lookalikes.filing_key(car) == lookalikes.filing_key(typed)
    }
  }
}
