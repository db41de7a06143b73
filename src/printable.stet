// Payloads and the names of copies may hold any bytes, so those that aren't plain to see are
// written as \xNN.

pub fn add(edit line: Text, bytes: [u8]) {
  for byte in bytes {
    if byte is ' '..='~' and byte != '\\' { line.push(byte) } else { line.add("\\x{byte.hex(2)}") }
  }
}

pub fn text(bytes: [u8]) -> Text {
  var line = ""
  add(edit line, bytes)
  line
}
