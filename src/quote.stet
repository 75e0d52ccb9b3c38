// What a message shows of the input that it refuses.

const max_chars = 200

pub type Quote = Text where it.trim_suffix("...").char_count() <= max_chars
