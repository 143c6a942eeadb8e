// The village's network: named nodes, and the radio links between them.

import url

pub type Node = Text where is_node_name(it), "must be 1 to 40 lower-case letters, digits and dashes"

fn is_node_name(name: Str) -> Bool {
  1 <= name.size <= 40 and name.bytes.all(c => c is 'a'..='z' | '0'..='9' | '-')
}

// Where a household serves its pieces. Its neighbors add a piece's path to this.
pub type Address = Text
  where is_address(it), "must be an http or https URL with no path, such as http://10.0.0.7:8000"

fn is_address(text: Str) -> Bool {
  host = text.strip_prefix("http://") else text.strip_prefix("https://") else ""
  1 <= host.size <= 260
    and host.bytes.all(c => c.is_letter() or c.is_digit() or c is '.' | '-' | ':' | '[' | ']')
    and url.parse(text)?.normalized_host() is some(name)
    and not name.is_empty()
}

// A link works in both directions, so it's known by its two ends in alphabetical order.
pub type LinkId = (Text, Text)

pub fn link_between(a: Str, b: Str) -> LinkId {
  if a <= b { (a, b) } else { (b, a) }
}

pub type Kbps = Int where 1 <= it <= 100_000_000
pub type Allowance = Int where 0 <= it <= 1 << 40

pub data Link { kbps: Kbps, allowance_bytes: Allowance }
