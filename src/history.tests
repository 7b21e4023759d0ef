fn History.moves_to(self, path: Str) -> List<Text> {
  @steps(path).map(step => "{step.from} in {step.batch}")
}

test "a file keeps all of its former names, until it's gone" {
  first =
    History {}.with_moves(["a", "x"], [Move { from: "a", to: "b" }, Move { from: "x", to: "y" }])
  second = first.with_moves(["b"], [Move { from: "b", to: "c" }])
  expect second.moves_to("c") == ["a in 1", "b in 2"] and second.trails.keys() == ["b", "c"]
}

test "a batch's number is used up unless it's plain that nothing moved" {
  entered = History {}.with_moves(["a"], [Move { from: "a", to: "b" }])
  expect entered.settled(["a"]) == History {}
  expect entered.settled(["b"]).last_batch == 1 and entered.settled([]).last_batch == 1
  expect entered.settled(["b"]).settled(["a"]).last_batch == 1
}

test "all that an older history records is batch 1" {
  history = json.decode<History>(`{"former_paths": {"y": ["x"], "c": ["a", "b"]}}`)
  expect history.moves_to("c") == ["a in 1", "b in 1"] and history.trails.keys() == ["y", "c"]
  expect history.with_moves(["x"], [Move { from: "x", to: "z" }]).moves_to("z") == ["x in 2"]
  expect json.decode<History>(json.encode(history)) == history
}
