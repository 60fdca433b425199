// A tablet that loses its connection can't tell whether its batch was saved, and may not try again
// for weeks. So each device numbers its batches from 1, and the last one's receipt is kept for
// good.

pub type Sequence = Int where 1 <= it < 1 << 53  // so that JavaScript can count them

pub data Receipt { sequence: Sequence, digest: Text }

pub type Arrival = next | repeat | out_of_sequence

pub fn arrival(last: Receipt?, sent: Receipt) -> Arrival {
  claim (result is :next) == (sent.sequence == (last?.sequence else 0) + 1)

  // Different changes under a used number are refused, and never taken as already saved.
  claim (result is :repeat) == (last == some(sent))

  if last == some(sent) { return :repeat }
  if sent.sequence - 1 == (last?.sequence else 0) { :next } else { :out_of_sequence }
}
