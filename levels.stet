// The confidence from which a bit is left as it arrived.

must not panic

// A bit is sure if its confidence is this or more.
pub type SureLevel { pub readonly confidence: F32 } where confidence >= 0.0

// This isn't a case of `InputError`, so that a `match` on that needs no case for a level.
pub data LevelError { confidence: F32 }

LevelError is Shown {
  fn text(self) -> Text { "the sure level {@confidence} is negative or NaN" }
}

// A level of 0 makes every bit sure, and one of infinity makes only the infinite confidences sure.
pub fn SureLevel.new(confidence: F32) -> SureLevel fails LevelError {
  claim succeeds == (confidence >= 0.0)
  claim if succeeds { result.confidence == confidence }

  if not (confidence >= 0.0) { fail LevelError { confidence } }
  SureLevel { confidence }
}

// With no level, no bit is sure.
pub spec fn is_sure(confidences: [F32], at: Int, level: SureLevel?) -> Bool {
  level is some(sure) and 0 <= at < confidences.size and confidences[at] >= sure.confidence
}

// The message has each of the frame's sure bits as it arrived.
pub spec fn keeps_sure_bits(
  message: [Bool],
  frame: [Bool],
  confidences: [F32],
  level: SureLevel?,
) -> Bool {
  every at in 0..frame.size {
    not is_sure(confidences, at, level) or message.get(at) == frame[at]
  }
}
