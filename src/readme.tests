import ./harness { afresh }

const readme: [u8] = embed "../README.md"

test "the example in README.md runs as it's shown" {
  keys = "fhhkk llll hhhhjj llll hhhhjj llll hhhhhhj lkk l"
  var pair = afresh([])
  pair.terminal.send(keys)
  screen = pair.terminal.text()
  indented = screen.trim_end().lines().map(line => "  {line}".trim_end() + "\n")
  expect readme.contains("\n    {keys}\n") and readme.contains(indented.join(""))
}
