fn id_of(code: Code, reads: Names, defines: Names) -> Text {
  written(Source { code, reads, defines }, "ann").id
}

test "an id is the SHA-256 of the sorted reads, the sorted defines and the code" {
  // printf 'a b\nc\nc = a + b' | sha256sum
  expect id_of("c = a + b", ["b", "a", "b"], ["c"])
    == "cb13e190db236d68409a6600c4ae2673479b9301545c8612cff190ae5c0b67fc"
}

test "an id changes with the code and with the declared names" {
  ids = [
    id_of("x", [], []),
    id_of("x ", [], []),
    id_of("", ["x"], []),
    id_of("", [], ["x"]),
    id_of("", ["a", "b"], []),
    id_of("", ["ab"], []),
    id_of("", ["a"], ["b"]),
  ]

  expect Set.of(ids).size == ids.size
}

expect Name.of("größe") is not none
expect Name.of(each("", "a b", "a\nb")) is none
