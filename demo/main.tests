import system { FakeStdout }

test "a small script is built, checked and set" {
  var stdout = FakeStdout.new()
  with Console = edit stdout { show_script(40) }
  printed = stdout.out.utf8_lossy()
  expect printed.contains("Every pair of glyphs, kerned or not, gets the right answer.\n")
  expect printed.contains("  glyph 7, then 31: -78 units\n  glyph 31, then 12: not kerned\n")
}

test "a script that's large enough for the quick layout is built and checked" {
  var stdout = FakeStdout.new()
  with Console = edit stdout { show_script(250) }
  printed = stdout.out.utf8_lossy()

  // That's four for the glyphs, one for so small an adjustment, and 2.8 bits for the hashes.
  expect printed.contains("It saves to 5.35 bytes a pair.")
  expect printed.contains("Every pair of glyphs, kerned or not, gets the right answer.\n")
}
