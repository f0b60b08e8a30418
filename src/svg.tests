test "text is escaped" {
  expect text(1.0, 2.5, "<b>Q&A</b>", :body).xml().contains(">&lt;b&gt;Q&amp;A&lt;/b&gt;</text>")
}

test "text is shortened between whole characters, and only when it has to be" {
  expect Font.body.shorten("Hello there", 200.0) == "Hello there"
  expect Font.body.shorten("Hello there", 50.0) == "Hello…"
  expect Font.body.shorten("🇳🇿🇳🇿🇳🇿🇳🇿", 50.0) == "🇳🇿🇳🇿…"
}

test "shortened text fits its room" (content: Text, font: Font) {
  expect font.width(font.shorten(content, 60.0)) <= 60.0 + 1e-9
}

test "shortened text keeps the rest in a tooltip" {
  cut = fitted_text(0.0, 0.0, "Hello there", :body, ink, 50.0).xml()
  expect cut.contains("<title>Hello there</title>") and cut.contains(">Hello…<")
  expect not fitted_text(0.0, 0.0, "Hello", :body, ink, 50.0).xml().contains("<title>")
}
