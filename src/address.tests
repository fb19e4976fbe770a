const alphabets: List<Text> = [
  "abcz09", "aeéüñßøšž", "абвгдяю", "αβγσςω", "例え漢字テスト", "한국어",
]

type Label = List<u8> where 1 <= it.size <= 12

test "a domain's accents are found again from its ASCII" (alphabet: u8, labels: (Label, Label)) {
  letters = alphabets[Int(alphabet) % alphabets.size].chars.list()
  [first, second] = [labels.0, labels.1].map(label => {
    label.map(n => Text("{letters[Int(n) % letters.size]}")).join("")
  }) else panic("there are two")

  email: Text = "zoë@{first}.{second}.example"
  ascii = in_ascii(email)
  expect ascii.strip_prefix("zoë@") is some(domain) and domain.is_ascii()
  expect spellings(email).sorted() == spellings(ascii).sorted()
}

type Digits = List<u8> where it.size <= 70

test "whatever follows xn--, another spelling is of that domain and no other" (digits: Digits) {
  encoded =
    digits.map(n => Text("{Char("abcdefghijklmnopqrstuvwxyz0123456789-"[Int(n) % 37])}")).join("")
  email: Text = "jo@xn--{encoded}.example"
  expect spellings(email).all(it => in_ascii(it) == email)
}

test "what isn't an address, or only looks as if it had another spelling, is left alone" {
  typed = each(
    "",
    "jo",
    "jo@",
    "ü",
    "jo@bü cher.example",
    "jo@xn--example-.com",
    "jo@xn--.com",
    "jo@a--b.com",
  )
  expect spellings(typed) == [Text(typed)]
}
