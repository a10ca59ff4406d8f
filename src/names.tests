expect safe_name(`ship("New York", 3)`) == "ship(New_York,3)"
expect safe_name("a: b\nEnd") == "a__b_End"
expect safe_name("Zürich") == "Z_rich"

test "a name that a reader could take for a keyword or a number gets an underscore" {
  label = each("", "End", "FREE", "s.t.", "2nd", ".5", "e1", "inflow", "NaN")
  expect safe_name(label) == "_{label}"
}

test "labels that would share a name are numbered, even if a numbered name is taken" {
  names = unique_names(["a b", "a_b.2", "a-b", "a b", "a_b.3"])
  expect names == ["a_b", "a_b.2", "a_b.3", "a_b.4", "a_b.3.2"]
}

test "long labels that differ only at the end get different names" {
  start = "x".repeat(300)
  expect unique_names([start + "1", start + "2"]) == ["x".repeat(80), "x".repeat(80) + ".2"]
}

test "any label gets a legal name" (labels: List<Text>) {
  for name in unique_names(labels + labels) {
    expect 1 <= name.size <= 100
    expect name[0].is_letter() or name[0] == '_'
    expect name.bytes.all(byte => byte.is_letter() or byte.is_digit() or "_(),.".bytes.has(byte))
  }
}
