// A domain such as bücher.example is also spelled xn--bcher-kva.example, and a browser may send
// either. The accounts take those for two names, so every address that's typed comes through here.
import smtp
import server/members
import ./punycode

// Gives the spelling to pass to the accounts. A new account gets the ASCII, so that two calls that
// race can't make one each. Earlier releases saved either spelling or both, so an account that's
// spelled as typed comes first.
pub fn as_saved(accounts: members.Members, typed: Str) -> Text {
  spellings(typed).first_where(it => accounts.by_name(it) is not none) else in_ascii(typed)
}

// Gives the address itself, and then any other spelling of it.
pub fn spellings(email: Str) -> List<Text> {
  var all: List<Text> = [email]
  ascii = in_ascii(email)
  all.push_unique(ascii)
  if with_accents(ascii) is some(accented) { all.push_unique(accented) }
  all
}

// Whatever isn't an address is left as it is, for the accounts to refuse.
fn in_ascii(email: Str) -> Text {
  (local_part, some(domain)) = email.cut_last('@') else return email
  if domain.is_ascii() { return email }

  // smtp only converts an address whose local part is ASCII, so it's given a stand-in for that.
  stand_in = smtp.Address.parse_international("x@{domain}") else return email
  "{local_part}{stand_in.with_ascii_domain().as_str()[1..]}"
}

// DNS has none longer. Anyone can send a megabyte, which would be slow to convert.
const longest_domain = 253
const longest_label = 63

fn with_accents(email: Str) -> Text? {
  (local_part, some(domain)) = email.cut_last('@') else return none
  if domain.size > longest_domain or not domain.contains("--") { return none }

  var labels = List<Text>()
  for label in domain.lower_ascii().split('.') {
    if label.size > longest_label { return none }
    labels.push(
      if label.strip_prefix("xn--") is some(encoded) {
        try punycode.decode(encoded)
      } else {
        Text(label)
      }
    )
  }

  // Punycode can also spell what no domain does, as xn--example- spells example.
  accented: Text = "{local_part}@{labels.join(".")}"
  if in_ascii(accented).equals_no_case_ascii(email) { accented } else { none }
}
