import system { FakeStdout }

test "Sam's whole message reaches the editor" {
  var stdout = FakeStdout.new()
  with Console = edit stdout { tell(each(false, true)) }
  story = stdout.out.utf8_lossy()
  expect story.contains("updater was refused the focus\n")
  expect story.contains("is shown \"at the lake\".\n")
  expect story.contains("The new editor starts with \"\".\n")
  expect story.contains("A second later it has \"see you at the lake\",")
  expect story.ends_with("""
    What each task has:
      launcher ""
      editor   "see you at the lake!"
      helper   ""
      updater  ""

    Of 46 events, 46 were delivered.

    """)
}
