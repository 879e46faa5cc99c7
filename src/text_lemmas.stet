// For proofs that what a text contains is still there once it has been joined to others.

pub proof fn plus_keeps(a: [u8], b: [u8], wanted: [u8]) {
  claim if a.contains(wanted) or b.contains(wanted) { (a + b).contains(wanted) }

  prove every at in 0..=a.size {
    if appears_at(a, wanted, at) { appears_at(a + b, wanted, at) }
  }

  prove every at in 0..=b.size {
    if appears_at(b, wanted, at) { appears_at(a + b, wanted, a.size + at) }
  }
}

pub proof fn join_keeps(parts: [Text], separator: Str, at: Int, wanted: [u8]) {
  require 0 <= at < parts.size and parts[at].bytes.contains(wanted)
  claim parts.join(separator).contains(wanted)

  if at < parts.size - 1 { join_keeps(parts[..parts.size - 1], separator, at, wanted) }
  if parts.size > 1 {
    before = parts[..parts.size - 1].join(separator)
    plus_keeps(before, separator.bytes, wanted)
    plus_keeps(before + separator.bytes, parts[parts.size - 1].bytes, wanted)
  }
}
