fn sample() -> Run {
  inputs: Inputs = Map.of_pairs([("b", "2".repeat(64)), ("a", "1".repeat(64))])
  Run { version: "f".repeat(64), inputs, stamp: "first", output: "3" }
}

test "an id is the SHA-256 of the cell, the version, the sorted inputs, the stamp and the output" {
  // printf 'c\nfff…\na 111… b 222…\nfirst\n3' | sha256sum
  expect sample().id("c") == "1d9ce3f2a9eae46cc030af4906cea9888d162afc0810701ba09a9ea7ac2dd86c"
}

expect Stamp.of(each("", "two\nlines")) is none
expect Digest.of(each("deleted", "F".repeat(64), "f".repeat(63))) is none
