// What a message shows of the input that it refuses.

const max_chars = 200

pub type Quote = Text where it.trim_suffix("...").char_count() <= max_chars

// Ends with three periods if there's more. A byte that isn't valid text counts as one character.
pub fn of(input: [u8]) -> Quote {
  var end: Size = 0, count = 0
  while end < input.size and count < max_chars {
    end += if input.decode_char(end) is some((_, size)) { size } else { 1 }
    count += 1
  }

  shown = input[..end].utf8_lossy()
  if end < input.size { shown + "..." } else { shown }
}
