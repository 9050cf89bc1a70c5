// What a storage test's history is made of.

// The name of a run or a client.
pub type Name = Text where is_name(it)

fn is_name(text: Str) -> Bool {
  1 <= text.size <= 63
    and text.bytes.all(byte => byte is 'a'..='z' | 'A'..='Z' | '0'..='9' | '-' | '_' | '.')
}

// A reading of the clock that the clients share, in whatever unit they choose.
pub type Time = Int where it >= 0
