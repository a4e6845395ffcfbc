import ./examples { erasure_of }

test "the letters that show are the page's own, where they were" {
  expect text(erasure_of("  The old SÉA,\n海 and air.", "the sea\nair"))
    == "  The ███ SÉA█\n██ ███ air█"
}

test "punctuation shows only where the poem and the page agree on it" {
  expect text(erasure_of("we’re here!), now.", "we're here!) now?")) == "we’re here!)█ now█"
  expect text(erasure_of("we’re here", "were")) == "we█re ████"
}

test "with no poem, all the ink is covered" { expect text(erasure_of("a, b", "")) == "██ █" }
