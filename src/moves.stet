// Sites that have changed their names, and the addresses that their links get.

pub type Host = Text
  where not it.is_empty()
      and it.bytes.all(byte => byte.is_letter() or byte.is_digit() or byte is '-' | '.'),
    "a host name must be one or more ASCII letters, digits, hyphens and dots"

// Both are spelled as the user typed them.
pub data Move { from: Host, to: Host }

// The address that a link has in the new collection.
pub fn apply(address: Str, moves: [Move]) -> Text {
  // Nothing changes but the host, and only a host that was named.
  claim result == address or any start in 0..=address.size {
    any end in start..=address.size {
      is_host(address, start, end)
        and any move in moves { is_moved(result, address, start, end, move) }
    }
  }

  // And a host that was named does change.
  claim every start in 0..=address.size {
    every end in start..=address.size {
      if is_host(address, start, end) and any move in moves {
        move.from.bytes.lower_ascii() == address.bytes[start..end].lower_ascii()
      } {
        any move in moves { is_moved(result, address, start, end, move) }
      }
    }
  }

  (start, end) = find_host(address) else return address
  move = moves.first_where(named => named.from.equals_no_case_ascii(address[start..end]))
    else return address

  address[..start] + move.to + address[end..]
}

const after_authority = ascii_set("/?#")

// Where the host of an http or https address starts and ends.
fn find_host(address: Str) -> (Size, Size)? {
  claim if result is some((start, end)) { is_host(address, start, end) }
  claim every start in 0..=address.size {
    every end in start..=address.size {
      if is_host(address, start, end) {
        result is some(found) and found.0 == start and found.1 == end
      }
    }
  }

  scheme = try ["http://", "https://"].first_where(prefix => {
    address.bytes.first_items(prefix.size).equals_no_case_ascii(prefix)
  })

  // This has the user, the host and the port.
  rest = address.bytes[scheme.size..]
  authority = rest[..rest.find_in(after_authority) else rest.size]

  // A browser takes a backslash for the start of the path, and other programs don't.
  if authority.has('\\') { return none }

  start = if authority.find_last('@') is some(at) { at + 1 } else { 0 }
  end = start + authority[start..].find_or_end(':')
  (scheme.size + start, scheme.size + end)
}

// The bytes from `start` to `end` were the move's old host, and only they have been replaced.
spec fn is_moved(after: [u8], before: [u8], start: Int, end: Int, move: Move) -> Bool {
  0 <= start <= end <= before.size
    and before[start..end].lower_ascii() == move.from.bytes.lower_ascii()
    and after == before[..start] + move.to.bytes + before[end..]
}

// The host follows the `//` and any `user@`, up to the port, the path, the query, the fragment or
// the end.
spec fn is_host(address: [u8], start: Int, end: Int) -> Bool {
  lower = address.lower_ascii()
  first = if lower.starts_with("http://") {
    7
  } else if lower.starts_with("https://") {
    8
  } else {
    return false
  }

  first <= start <= end and any stop in end..=address.size {
    (every at in first..stop { address[at] is not '/' | '?' | '#' | '\\' })
      and (stop == address.size or address[stop] is '/' | '?' | '#')
      and (start == first or address[start - 1] == '@')
      and (every at in start..stop { address[at] != '@' })
      and (every at in start..end { address[at] != ':' })
      and (end == stop or address[end] == ':')
  }
}

// Addresses are compared after they move, so a move mustn't hide a difference in parameters.
pub proof fn parameters_stay(address: Str, moves: [Move]) {
  claim query_of(apply(address, moves)) == query_of(address)
}

spec fn query_of(address: [u8]) -> [u8] { address.cut('#').0.cut('?').1 else [] }
