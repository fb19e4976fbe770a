// Whether two addresses are the same. The accounts already ignore case. But a domain such as
// bücher.example is also spelled xn--bcher-kva.example, a browser may send either, and the accounts
// take those for two names. So every address that's typed comes through here.
import smtp
import unicode
import server/members
import server/store
import ./punycode

// ## An address that was typed
// These three differ in what they make of spaces around it.

// For joining and inviting. It may be saved, so it's taken as typed, and the accounts refuse
// spaces.
pub fn for_new_account(accounts: members.Members, typed: Str) -> Text { as_saved(accounts, typed) }

// For signing in and resetting a password. This drops only ASCII's spaces, as a browser's email
// field does.
pub fn for_signing_in(accounts: members.Members, typed: Str) -> Text {
  as_saved(accounts, typed.trim())
}

// For searching and asking for links. This drops any kind of space, which a pasted address may
// have. If each spelling has an account, the one that's spelled as typed comes first.
pub fn owner_ids(accounts: members.Members, typed: Str) -> List<Text> {
  spellings(unicode.trim(typed)).filter_map(it => accounts.by_name(it)?.id)
}

// Gives the spelling to pass to the accounts. A new account gets the ASCII, so that two calls that
// race can't make one each. Earlier releases saved either spelling or both, so an account that's
// spelled as typed comes first.
fn as_saved(accounts: members.Members, typed: Str) -> Text {
  spellings(typed).first_where(it => accounts.by_name(it) is not none) else in_ascii(typed)
}

// ## Rows that are saved by address
// These outlast an account, so they can't go by its id.

// Addresses that are one account have one key, whatever their case and however an accent is typed.
// It also takes the Kelvin sign for k and a long s for s. Accounts don't, but that only refuses
// more.
pub fn row_key(email: Str) -> Text { unicode.nfc(unicode.fold_simple(unicode.nfc(email))) }

// A row is saved under its account's spelling of the domain, and a later account may have the
// other.
pub fn row_keys(email: Str) -> List<Text> { spellings(email).map(it => row_key(it)) }

// The ids of the accounts that went when an invitation to this address was cancelled.
pub fn cancelled_ids(cancelled: store.Table<Text, List<Text>>, email: Str) -> List<Text> {
  // The claims, the rules and the code all call this, so only its own claim would notice a slip.
  claim every id: Text {
    result.has(id) == any key in row_keys(email) { cancelled.row(key) is some(ids) and ids.has(id) }
  }

  row_keys(email).flat_map(key => cancelled.get(key) else [])
}

// ## A domain's two spellings

// Gives the address itself, and then any other spelling of it.
pub fn spellings(email: Str) -> List<Text> {
  var all: List<Text> = [email]
  ascii = in_ascii(email)
  all.push_unique(ascii)
  if with_accents(ascii) is some(accented) { all.push_unique(accented) }
  all
}

// Whatever isn't an address is left as it is, for the accounts to refuse.
fn in_ascii(email: Str) -> Text {
  (local_part, some(domain)) = email.cut_last('@') else return email
  if domain.is_ascii() { return email }

  // smtp only converts an address whose local part is ASCII, so it's given a stand-in for that.
  stand_in = smtp.Address.parse_international("x@{domain}") else return email
  "{local_part}{stand_in.with_ascii_domain().as_str()[1..]}"
}

// DNS has none longer. Anyone can send a megabyte, which would be slow to convert.
const longest_domain = 253
const longest_label = 63

fn with_accents(email: Str) -> Text? {
  (local_part, some(domain)) = email.cut_last('@') else return none
  if domain.size > longest_domain or not domain.contains("--") { return none }

  var labels = List<Text>()
  for label in domain.lower_ascii().split('.') {
    if label.size > longest_label { return none }
    labels.push(
      if label.strip_prefix("xn--") is some(encoded) {
        try punycode.decode(encoded)
      } else {
        Text(label)
      }
    )
  }

  // Punycode can also spell what no domain does, as xn--example- spells example.
  accented: Text = "{local_part}@{labels.join(".")}"
  if in_ascii(accented).equals_no_case_ascii(email) { accented } else { none }
}
