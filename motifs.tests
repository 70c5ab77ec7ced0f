import ./samples { sketch }

test "an addition is described by its key and its doors" {
  level = sketch("S-a:brass S>G:brass a>b brass@S")
  expect Addition { motif: :nested_key, doors: [0, 1], key: 0 }.describe(level)
    == "nested key: the brass in S opens S - a, S -> G"
  expect Addition { motif: :one_way_loop, doors: [2], key: none }.describe(level)
    == "one way loop: a -> b"
}
