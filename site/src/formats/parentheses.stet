// Skips what's between a "(" and its ")". One that's never closed hides nothing.

pub fn split_outside(text: Str, separators: Str) -> List<Text> {
  var parts = List<Text>(), from = 0
  for cut in find_outside(text, byte => separators.has(byte)) + [text.size] {
    parts.push(text[from..cut])
    from = cut + 1
  }

  parts
}

pub fn without_remarks(text: Str) -> Text {
  find_outside(text, _ => true).map(at => text[at]).utf8_lossy()
}

// The positions of the wanted bytes that aren't hidden.
fn find_outside(text: Str, is_wanted: fn(u8) -> Bool) -> List<Int> {
  // A ")" takes back all that was found since its "(".
  var found = List<Int>(), counts_at_open = List<Int>()
  for at, byte in text.bytes {
    if byte == '(' { counts_at_open.push(found.size) }
    if is_wanted(byte) { found.push(at) }
    if byte == ')' { found.truncate(counts_at_open.pop() else continue) }
  }

  found
}
