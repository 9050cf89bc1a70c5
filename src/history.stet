// What a storage test's history is made of.

// The name of a run, a client or a pull.
pub type Name = Text where is_name(it)

fn is_name(text: Str) -> Bool {
  1 <= text.size <= 63
    and text.bytes.all(byte => byte is 'a'..='z' | 'A'..='Z' | '0'..='9' | '-' | '_' | '.')
}

// A reading of the clock that the clients share, in whatever unit they choose.
pub type Time = Int where it >= 0

pub type Block = Int where it >= 0
pub type OperationNumber = Int where it >= 0

// A write's id is also its tag, which it stores in the block. So no two writes share a tag.
pub data OperationId { client: Name, number: OperationNumber }

pub OperationId is Ordered

pub fn OperationId.text(self) -> Text { "{@client}:{@number}" }

// What a block holds. Garbage is anything that isn't spelled as a tag.
pub type Value = blank | tag(OperationId) | garbage(Text)

pub fn Value.text(self) -> Text {
  match self {
    :blank => "-"
    :tag(tag) => tag.text()
    :garbage(text) => text
  }
}

pub type Kind = write | read

// An operation that has begun, and has no outcome yet.
pub data Started { kind: Kind, block: Block, start: Time }

// A read that failed or timed out says nothing about the storage, so it has no case here.
pub type Outcome =
  | written          // The write took effect between its start and its end.
  | write_failed     // The write never takes effect.
  | write_timed_out  // The write may take effect at any time from its start, even after its end.
  // Its client was lost first. If it began at all, that was at its start or later.
  | write_unreported
  | saw(Value)  // The block held this at some time between the read's start and its end.

pub data Operation { id: OperationId, block: Block, start: Time, end: Time, outcome: Outcome }
  where start <= end

pub fn Operation.is_write(self) -> Bool { @outcome is not :saw(_) }

// The value that this operation shows its block to have held, at some time while it ran.
pub fn Operation.shows(self) -> Value? {
  match @outcome {
    :written => :tag(@id)
    :saw(value) => value
    :write_failed | :write_timed_out | :write_unreported => none
  }
}
