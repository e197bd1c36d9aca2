// `line` has a | for the zero after a word.
fn shows_exec(launched: Str, line: Str, room: Int) -> Bool {
  command: List<Text> = launched.split(' ').map(word => "{word}")
  Launch(10, command[0], command[1..]).has_execed(line.replace("|", "\0"), room)
}

test shows_exec {
  "./dec -v", "./dec|-v|", 9                  => false
  "dec -v", "/bin/sh|-e|/usr/bin/dec|-v|", 27 => false
  "env ./indexer -v", "./indexer|-v|", 13     => true
  "env indexer", "indexer|", 8                => true
  "./wrapper -v", "./indexer|-v|", 13         => true
  "./wrap", "/srv/indexer|--fast|", 20        => true
  "./dec -v", "", 9                           => false
}

test "a title isn't taken for an exec" {
  expect not shows_exec(
    "./dec -v",
    each("index|-v|", "a: /srv/|", "indexer||", "indexer: busy|"),
    9,
  )
  expect not shows_exec(
    "./dec",
    each("indexer|||||||", "indexer      |", "indexer: very busy|"),
    14,
  )
}
