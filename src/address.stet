// A domain such as bücher.example is also spelled xn--bcher-kva.example, and a browser may send
// either. The accounts take those for two names, so every address that's typed comes through here.
import charset
import server/members

// Gives the spelling to pass to the accounts. A new account gets the ASCII, so that two calls that
// race can't make one each. Earlier releases saved either spelling or both, so an account that's
// spelled as typed comes first.
pub fn as_saved(accounts: members.Members, typed: Str) -> Text {
  spellings(typed).first_where(it => accounts.by_name(it) is not none) else in_ascii(typed)
}

// DNS has none longer. Anyone can send a megabyte, which would be slow to convert.
const longest_domain = 253

// Gives the address itself, and then any other spelling of it.
pub fn spellings(email: Str) -> List<Text> {
  var all: List<Text> = [email]
  ascii = in_ascii(email)
  all.push_unique(ascii)
  if ascii.cut_last('@') is (local_part, some(domain)) and domain.size <= longest_domain {
    all.push_unique("{local_part}@{charset.host_to_unicode(domain)}")
  }

  all
}

// Whatever isn't an address is left as it is, for the accounts to refuse.
fn in_ascii(email: Str) -> Text {
  (local_part, some(domain)) = email.cut_last('@') else return email
  if domain.is_ascii() { return email }
  :ascii(converted) = charset.url_host_to_ascii(domain) else return email
  "{local_part}@{converted}"
}
