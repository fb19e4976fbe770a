// Punycode (RFC 3492), which is what follows "xn--" in a domain's label. lib/smtp only writes it.

const base = 36
const code_points = 0x110000

// Gives none if `encoded` can't be read. A label has at most 63 bytes.
pub fn decode(encoded: Str) -> Text? {
  require encoded.size <= 63

  (plain, digits) = if encoded.cut_last('-') is (before, some(after)) {
    (before, after)
  } else {
    ("", encoded)
  }

  var letters = List<Char>()
  for letter in plain.chars { letters.push(letter) }

  // Each number says how far it is to the next letter, counting each place at each code point.
  var code = 128, place = 0, bias = 72, at = 0
  while at < digits.size {
    (is_first, places) = (at == 0, letters.size + 1)
    distance = try read_number(digits, edit at, bias, most: code_points * places)
    bias = adapt(distance, places, is_first)
    code += (place + distance) / places
    place = (place + distance) % places
    letters.insert(place, try Char.of(code))
    place += 1
  }

  var label = ""
  for letter in letters { label.push_char(letter) }
  label
}

// The digits are a to z and then 0 to 9, from the lowest. One that's under its threshold is the
// last.
fn read_number(digits: Str, edit at: Int, bias: Int, most: Int) -> Int? {
  var number = 0, weight = 1, level = base
  loop {
    digit = (Int(try (try digits.bytes.get(at)).to_digit(base)) + 26) % base
    at += 1
    number += digit * weight
    if number > most { return none }

    threshold = (level - bias).clamp(1, 26)
    if digit < threshold { return number }
    weight *= base - threshold
    level += base
  }
}

// The RFC's rule for the next number's thresholds, with its constants.
fn adapt(distance: Int, places: Int, is_first: Bool) -> Int {
  var scaled = distance / if is_first { 700 } else { 2 }, bias = 0
  scaled += scaled / places
  while scaled > 455 {
    scaled /= 35
    bias += base
  }

  bias + base * scaled / (scaled + 38)
}

// These two are samples from the RFC.
expect decode("ihqwcrb4cv8a8dqg056pqjye") == "他们为什么不说中文"
expect decode("Proprostnemluvesky-uyb24dma41a") == "Pročprostěnemluvíčesky"
expect decode(each("bcher-kv", "bcher-k!a", "9".repeat(63))) is none
