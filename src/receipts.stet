// A tablet that loses its connection can't tell whether its batch was saved, and may not try again
// for weeks. So each device numbers its batches from 1, and the last one's receipt is kept for
// good.
import json
import ./changes { Change, Upload }
import ./versions

pub type Sequence = Int where 1 <= it < 1 << 53  // so that JavaScript can count them

pub data Receipt { sequence: Sequence, digest: Text }

// A JSON object's members have no order, so a retry may list a run's inputs differently.
pub fn for_batch(sequence: Sequence, made: [Change]) -> Receipt {
  tidy = made.map(change => match change {
    :upload(Upload { cell, run }) => Change.upload(Upload { cell, run: run.with_sorted_inputs() })
    :add(_) | :edit(_) | :delete(_) | :move(_) => change
  })

  Receipt { sequence, digest: digest_of(tidy) }
}

fn digest_of(made: [Change]) -> Text { versions.digest(json.encode(made)) }

// A batch is a repeat if it has the number and the changes of its device's last one. Other changes
// under a used number are never taken as saved. `sent` is the receipt for `made`, but earlier
// builds hashed a run's inputs in the order that they came, and the receipts that they stored still
// count.
pub spec fn is_repeat(last: Receipt?, sent: Receipt, made: [Change]) -> Bool {
  last is some(saved)
    and saved.sequence == sent.sequence
    and (saved.digest == sent.digest or saved.digest == versions.digest(json.encode(made)))
}

pub type Arrival = next | repeat | out_of_sequence

pub fn arrival(last: Receipt?, sent: Receipt, made: [Change]) -> Arrival {
  claim (result is :next) == (sent.sequence == (last?.sequence else 0) + 1)
  claim (result is :repeat) == is_repeat(last, sent, made)

  if sent.sequence - 1 == (last?.sequence else 0) { return :next }
  saved = last else return :out_of_sequence
  if saved.sequence != sent.sequence { return :out_of_sequence }
  if saved.digest == sent.digest or saved.digest == digest_of(made) { return :repeat }
  :out_of_sequence
}
