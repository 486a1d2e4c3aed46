// Checks the arguments that all three calls take.

part of noiseguess

// The arguments that aren't refused.
pub spec fn is_usable(received: [Bool], confidences: [F32], max_bits: Int) -> Bool {
  received.size == confidences.size <= max_bits and are_confidences(confidences)
}

// A negative confidence is refused because it's most likely a signed ratio, which would rank the
// most trusted bits first.
inline fn check_input(bits: Size, confidences: [F32], max_bits: Size) {
  claim succeeds == (bits == confidences.size <= max_bits and are_confidences(confidences))

  if bits > max_bits { fail InputError.too_long(bits, max_bits) }
  if confidences.size != bits {
    fail InputError.wrong_confidence_count(bits, confidences.size)
  }

  if bits >= 16 and are_all_in_range(confidences) { return }
  if confidences.find_where(confidence => not (confidence >= 0.0)) is some(position) {
    fail InputError.bad_confidence(position)
  }
}

// Tests 16 confidences at a time. The last 16 may overlap the ones before.
inline fn are_all_in_range(confidences: [F32]) -> Bool {
  require confidences.size >= 16
  claim if result { are_confidences(confidences) }

  var good = in_range_mask(confidences, confidences.size - 16), at: Size = 0
  while at + 16 < confidences.size {
    invariant if good == 0xffff {
      every index in 0..confidences.size {
        if index < at or index >= confidences.size - 16 { confidences[index] >= 0.0 }
      }
    }

    good &= in_range_mask(confidences, at)
    at += 16
  }

  good == 0xffff
}

inline fn in_range_mask(confidences: [F32], at: Size) -> u16 {
  require at + 16 <= confidences.size
  claim if result == 0xffff {
    every index in at..at + 16 { confidences[index] >= 0.0 }
  }

  mask = masks.bitmask_x16(k => confidences[at + k] >= 0.0)
  mask
}
