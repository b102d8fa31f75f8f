// Sites that have changed their names, and the addresses that their links get.

pub type Host = Text
  where not it.is_empty()
      and it.bytes.all(byte => byte.is_letter() or byte.is_digit() or byte is '-' | '.'),
    "a host name must be one or more ASCII letters, digits, hyphens and dots"

// Both are spelled as the user typed them.
pub data Move { from: Host, to: Host }

// The address that a link has in the new collection.
pub fn apply(address: Str, moves: [Move]) -> Text {
  (start, end) = find_host(address) else return address
  move = moves.first_where(named => named.from.equals_no_case_ascii(address[start..end]))
    else return address

  address[..start] + move.to + address[end..]
}

const after_authority = ascii_set("/?#")

// Where the host of an http or https address starts and ends.
fn find_host(address: Str) -> (Size, Size)? {
  scheme = try ["http://", "https://"].first_where(prefix => {
    address.bytes.first_items(prefix.size).equals_no_case_ascii(prefix)
  })

  // This has the user, the host and the port.
  rest = address.bytes[scheme.size..]
  authority = rest[..rest.find_in(after_authority) else rest.size]

  // A browser takes a backslash for the start of the path, and other programs don't.
  if authority.has('\\') { return none }

  start = if authority.find_last('@') is some(at) { at + 1 } else { 0 }
  end = start + authority[start..].find_or_end(':')
  (scheme.size + start, scheme.size + end)
}
