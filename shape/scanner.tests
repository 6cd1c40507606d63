// Shows a comment without its closing mark.
fn up_to_close(text: Str, conventions: Conventions) -> Text {
  end = comment_close(text, 0, Dialect.new(conventions)) else return "cut off"
  text[..end]
}

test "a comment's closing mark is found, unless it's cut off" {
  expect up_to_close("/* a /* b */ c */ d", Conventions.postgres()) == "/* a /* b */ c "
  expect up_to_close("/* a /* b */", Conventions.postgres()) == "cut off"
  expect up_to_close("-- a\rb\n", Conventions.postgres()) == "-- a"
  expect up_to_close("/* a /* b */", Conventions.mysql()) == "/* a /* b "
  expect up_to_close("/*/", Conventions.mysql()) == "cut off"
  expect up_to_close("/*! '*/' */ a", Conventions.mysql()) == "/*! '*/' "
  expect up_to_close("/*! '*/", Conventions.mysql()) == "cut off"
}
