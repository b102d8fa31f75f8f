// When two addresses are the same. Anything in doubt stays different, since a duplicate that's
// missed costs the user a line, and a wrong merge costs her a link.

// Parameters that only say how a visitor arrived. Names such as `ref` and `source` aren't here,
// because some sites choose the page by them.
pub const usual_tracking: List<Text> = [
  "utm_source", "utm_medium", "utm_campaign", "utm_term", "utm_content", "utm_id",
  "gclid", "dclid", "gbraid", "wbraid", "fbclid", "msclkid", "twclid", "yclid", "igshid",
  "mc_cid", "mc_eid", "_hsenc", "_hsmi", "mkt_tok",
]

// What's left of an address without the differences that don't count. It's never shown or written.
pub data Key {
  location: Text,               // all that comes before the parameters
  parameters: List<Text> = [],  // each as it's written, such as "page=2"
  fragment: Text? = none,
  is_exact: Bool = false,  // `location` is the whole address, as it's written.
}

// In any other kind of address, such as a bookmarklet's code, a slash or a `?` can mean anything.
fn has_path(address: Str) -> Bool {
  claim result == is_web_or_file(address)

  (scheme, rest) = address.cut(':')
  rest is not none and scheme.lower_ascii() is "http" | "https" | "ftp" | "file"
}

// Some servers also separate parameters with a semicolon, so one that has it may hide another.
fn is_ignored(parameter: Str, tracking: [Text]) -> Bool {
  claim result == is_only_tracking(parameter, tracking)

  name = parameter.cut('=').0
  parameter.is_empty() or (not parameter.has(';') and tracking.any(listed => listed == name))
}

pub fn key(address: Str, tracking: [Text]) -> Key {
  claim if is_web_or_file(address) {
    not result.is_exact
      and result.location == location_of(address).trim_end_chars(ascii_set("/"))
      and result.parameters == other_parameters(address, tracking)
      and result.fragment == address.bytes.cut('#').1
  } else {
    result.is_exact
      and result.location == address
      and result.parameters.is_empty()
      and result.fragment is none
  }

  if not has_path(address) { return Key { location: address, is_exact: true } }

  (page, fragment) = address.cut('#')
  (location, query) = page.cut('?')
  parameters = (query else "").split('&').filter(part => not is_ignored(part, tracking))
  Key {
    location: location.trim_end_chars("/"),
    parameters: parameters.map(part => copy part),
    fragment,
  }
}

spec fn is_web_or_file(address: [u8]) -> Bool {
  scheme = address.cut(':').0.lower_ascii()
  address.has(':')
    and (scheme == "http" or scheme == "https" or scheme == "ftp" or scheme == "file")
}

// The scheme, the host and the path.
spec fn location_of(address: [u8]) -> [u8] { address.cut('#').0.cut('?').0 }

// The bytes between the first `?` and the fragment, cut at each `&`.
spec fn parameters_of(address: [u8]) -> List<List<u8>> {
  (address.cut('#').0.cut('?').1 else []).parts('&')
}

spec fn is_only_tracking(parameter: [u8], tracking: [Text]) -> Bool {
  parameter.size == 0
    or (not parameter.has(';') and any name in tracking { name.bytes == parameter.cut('=').0 })
}

spec fn other_parameters(address: [u8], tracking: [Text]) -> List<List<u8>> {
  parameters_of(address).filter(part => not is_only_tracking(part, tracking))
}

// One is the other with slashes added at its end, or with none.
spec fn differ_by_end_slashes(a: [u8], b: [u8]) -> Bool {
  every at in 0..max(a.size, b.size) { (a.get(at) else '/') == (b.get(at) else '/') }
}

// Trailing slashes and tracking parameters never count, and all else does.
pub proof fn what_counts_as_the_same(a: Str, b: Str, tracking: [Text]) {
  claim (key(a, tracking) == key(b, tracking))
    == if is_web_or_file(a) and is_web_or_file(b) {
      differ_by_end_slashes(location_of(a), location_of(b))
        and other_parameters(a, tracking) == other_parameters(b, tracking)
        and a.bytes.cut('#').1 == b.bytes.cut('#').1
    } else {
      a == b
    }

  trimming_hides_only_end_slashes(location_of(a), location_of(b))
}

proof fn trimming_hides_only_end_slashes(a: [u8], b: [u8]) {
  claim (a.trim_end_chars(ascii_set("/")) == b.trim_end_chars(ascii_set("/")))
    == differ_by_end_slashes(a, b)
}

// Addresses that are taken for the same have all the same parameters, apart from listed ones.
pub proof fn other_parameters_are_shared(a: Str, b: Str, tracking: [Text]) {
  claim if key(a, tracking) == key(b, tracking) {
    every parameter in parameters_of(a) {
      is_only_tracking(parameter, tracking) or parameters_of(b).has(parameter)
    }
  }
}
