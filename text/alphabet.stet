// Numbers a font's characters, so that their glyphs can be kept in plain lists.

import ./proofs/utf8 { character_at }

pub const ascii_size = 128

// An ASCII character's number is its code. The next number stands for every character that the font
// lacks, and the font's other characters follow.
pub const missing_number = ascii_size

const page_size = 64

// Unicode is cut into pages, and only those that the font uses have a place in `numbers`. The rest
// share its first page, where every character is missing.
pub type Alphabet { pub readonly size: Size, page_starts: List<u32>, numbers: List<u32> }
  claim @size > missing_number, @numbers.size >= page_size
  claim every i in 0..@page_starts.size { @page_starts[i] + page_size <= @numbers.size }
  claim every i in 0..@numbers.size { @numbers[i] < @size }
  // No two pages share a place but the first, and that one stays empty.
  claim every i in 0..page_size { @numbers[i] == missing_number }
  claim every j in 0..@page_starts.size {
    (@page_starts[j] == 0 or @page_starts[j] >= page_size) and every i in 0..j {
      @page_starts[i] == 0 or (Int(@page_starts[i]) - @page_starts[j]).abs() >= page_size
    }
  }

  // Only the characters that the font lacks share a number.
  claim every j in 0..@numbers.size {
    @numbers[j] == missing_number
      or @numbers[j] > missing_number and every i in 0..j { @numbers[i] != @numbers[j] }
  }

pub fn Alphabet.new() -> Alphabet {
  claim result.size == missing_number + 1
  claim every code: Size { result.spec_number_of(code) == min(code, missing_number) }

  Alphabet {
    size: missing_number + 1,
    page_starts: [],
    numbers: List.filled(page_size, u32(missing_number)),
  }
}

// Returns a number that the character shares with no other. If it had none, it's given the next.
pub fn Alphabet.give_number(edit self, character: Char) -> Size {
  spec had = (old self).spec_number_of(Int(character))
  claim result == if had == missing_number { old @size } else { had }
  claim @size == max(old @size, result + 1)
  claim every code: Size {
    @spec_number_of(code)
      == if code == Int(character) { result } else { (old self).spec_number_of(code) }
  }

  claim every code: Int { code == Int(character) or @spec_number_of(code) != result }

  number = @number_of(Int(character))
  if number != missing_number { return number }
  page = Int(character) / page_size
  @page_starts.grow_to(page + 1, 0)
  if @page_starts[page] == 0 {
    @page_starts[page] = u32(@numbers.size)
    @numbers.grow_by(page_size, missing_number)
  }

  @numbers[@page_starts[page] + Int(character) % page_size] = u32(@size)
  @size += 1
  @size - 1
}

pub inline fn Alphabet.number_of(self, code: Size) -> Size {
  claim result < @size
  claim result == @spec_number_of(code)
  claim if code < ascii_size { result == code }

  if code < ascii_size { return code }
  start = @page_starts.get(code / page_size) else return missing_number
  @numbers[start + code % page_size]
}

pub spec fn Alphabet.spec_number_of(self, code: Int) -> Int {
  claim 0 <= result < @size

  if 0 <= code < ascii_size { return code }
  start = @page_starts.get(code / page_size) else return missing_number
  if code < 0 { missing_number } else { @numbers[start + code % page_size] }
}

// Returns the number of the UTF-8 character that starts at this byte, and where the next starts.
// Unlike a loop over a text's `chars`, it makes no call, which would spill a caller's vectors.
pub inline fn Alphabet.read(self, text: [u8], at: Size) -> (Size, Size) {
  require at < text.size
  claim result.0 < @size, at < result.1 <= text.size
  claim if is_utf8(text[at..]) {
    codes = utf8_chars(text[at..])
    codes.size > 0
      and result.0 == @spec_number_of(codes[0])
      and result.1 == at + utf8_width(text[at])
      and is_utf8(text[result.1..])
      and utf8_chars(text[result.1..]) == codes[1..]
  }

  proof if is_utf8(text[at..]) { character_at(text, at) }
  lead = Int(text[at])
  if lead < ascii_size { return (lead, at + 1) }
  if 0xc2 <= lead < 0xe0 and at + 1 < text.size {
    return (@number_of((lead & 0x1f) * 64 + Int(text[at + 1] & 0x3f)), at + 2)
  }

  (character, size) = text.decode_char(at) else return (missing_number, at + 1)
  (@number_of(Int(character)), at + size)
}
