import ./samples

test "a batch is known by a receipt that an earlier build stored" {
  a = samples.ran("a", "a = 1")
  made: List<Change> = [samples.ran("c", "c = a b", [("b", a), ("a", a)])]
  stored = Receipt { sequence: 1, digest: versions.digest(json.encode(made)) }
  expect for_batch(1, made) != stored and arrival(stored, for_batch(1, made), made) == :repeat
  expect arrival(stored, for_batch(2, made), made) == :next
  expect arrival(stored, for_batch(1, [a]), [a]) == :out_of_sequence
}

// A receipt is a hash of the changes' JSON, so renaming, reordering or adding a field changes it. A
// tablet that retried across that upgrade would be refused, and might send its batch again as new.
test "a batch's receipt is the one that servers have already stored" {
  id = "f".repeat(64)
  made = [
    `{"type":"add","cell":"a","source":{"code":"é = \"<\t/>\"\n","reads":["z","y"],"defines":["é"]}}`,
    `{"type":"add","cell":"b","after":"a","source":{"code":"","reads":[],"defines":[]}}`,
    `{"type":"edit","cell":"a","base":["deleted"],"source":{"code":"","reads":[],"defines":[]}}`,
    `{"type":"delete","cell":"b","base":["ID"]}`,
    `{"type":"move","cell":"a","after":"b"}`,
    `{"type":"result","cell":"a","run":{"version":"ID","inputs":{"y":"ID","z":"ID"},"stamp":"1","output":"\u001b"}}`,
  ].map(text => json.decode<Change>(text.replace("ID", id)))

  expect for_batch(1, made).digest
    == "ee0ac8247282bb032a2a66ea98ffcada6be787b22d76d7d293ecbf492ab2f26e"
}
