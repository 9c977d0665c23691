test "a name has 1 to 30 characters, not all spaces" {
  for name in ["a", " a ", "a".repeat(30), "🐒".repeat(30)] { expect Name.of(name) is not none }
  for name in ["", "  ", "\u{3000}\t", "a".repeat(31)] { expect Name.of(name) is none }
}
