// One line of CSV, as tills write it. Unlike in lib/csv, no field spans lines, the spaces around a
// value are dropped, and a field needn't be UTF-8.

pub type BadQuote = unclosed | text_after

// A line's values, in buffers that can be used again. `bounds` has where each starts in `bytes`,
// and then where the last one ends.
pub type Values { bytes: List<u8> = [], bounds: List<Int> = [0] }

pub fn Values.new() -> Values { Values {} }

pub fn Values.count(self) -> Size { @bounds.size - 1 }

pub inline fn Values.at(self, column: Int) -> [u8] {
  @bytes[@bounds[column]..@bounds[column + 1]].trim()
}

// Replaces the values with those of a line.
pub fn Values.read(edit self, line: [u8]) fails BadQuote {
  @bytes.clear()
  @bounds.truncate(1)
  var start = 0
  while start <= line.size {
    start += @add_field(line[start..]) + 1
    @bounds.push(@bytes.size)
  }
}

// Adds the value of the text's first field, and returns where that field ends.
inline fn Values.add_field(edit self, text: [u8]) -> Int fails BadQuote {
  var rest = text.trim_start()
  if rest.first() != '"' {
    size = rest.find_or_end(',')
    @bytes.extend(rest[..size])
    return text.size - rest.size + size
  }

  loop {
    (inside, some(after)) = rest[1..].cut('"') else fail :unclosed
    @bytes.extend(inside)
    rest = after
    if rest.first() != '"' { break }
    @bytes.push('"')
  }

  rest = rest.trim_start()
  if rest.first() is some(byte) and byte != ',' { fail :text_after }
  text.size - rest.size
}

pub spec fn as_field(value: [u8]) -> [u8] {
  if not value.has(',') and not value.has('"') { return value }
  `"`.bytes + value.replace(`"`, `""`) + `"`.bytes
}

// Returns a value as a field, which is quoted only if it has to be.
pub fn field(value: Str) -> Text {
  claim result.bytes == as_field(value)

  if value.has(',') or value.has('"') { quoted(value) } else { value }
}

pub fn quoted(value: Str) -> Text { `"` + value.replace(`"`, `""`) + `"` }
