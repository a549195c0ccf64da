import ./helpers { read_words }

const declared = """
  # Services
  systemctl stop \{unit...} => systemctl start \{unit...}
  systemctl stop \{unit...} => systemctl restart \{unit...}

  scale --to=0 \{app} => scale --to=\{count} \{app}
  pg_pause(); => pg_resume();
  mute \{host} => unmute-all
  """

fn commands(source: Str) -> List<Command> {
  pairs = Pairs.parse(declared)
  words = read_words(source)
  var found = List<Command>()
  for start in 0..words.size {
    found.append(pairs.read(words, start).map(each => each.command))
  }

  found
}

fn undoes(undo: Str, pause: Str) -> Bool {
  [paused] = commands("<pre>{pause}") else panic("one pause")
  not paused.is_undo and commands("<pre>{undo}").any(command => command.undoes(paused))
}

test "a command is found however it's dressed" {
  source = each(
    "<pre>$ sudo /bin/systemctl stop nginx",
    "<code>ssh db1 'systemctl  stop nginx' && true</code>",
    "<pre>systemctl -H db1 stop --now \\\n \"nginx\" > log",
    "Run systemctl stop nginx first.",
    "<pre><b>system</b>ctl stop&nbsp;<var>nginx</var>",
  )
  expect commands(source)
    == [Command { pause: 0, is_undo: false, values: Map.of_pairs([("unit", "nginx")]) }]
  expect commands(each("<pre>psql -c 'SELECT PG_PAUSE();'", "Call pg_pause().")).size == 1
}

test "other commands aren't" {
  expect commands(
    each(
      "<pre>systemctl stopped nginx",
      "<pre>systemctl stop\nnginx",
      "<pre>unmute db1",
      "<code>mute</code> it",
    )
  ) == []
}

expect commands("<pre>systemctl stop a b; c").map(command => command.values.values())
  == [["a"], ["b"]]

test "an undo has to be of the same thing" {
  expect undoes(each("systemctl start a", "systemctl restart b a"), "systemctl stop a")
  expect not undoes(
    each("systemctl start b", "systemctl start A", "pg_resume()"),
    "systemctl stop a",
  )
  expect undoes("scale --to=3 web", "scale --to=0 web")
    and not undoes("scale --to=0 web", "scale --to=0 web")
  expect undoes("unmute-all", "mute db1")
}

test "a line that isn't a pair is refused" {
  line = each(
    "a",
    "a => b => c",
    "a =>",
    "a => a",
    "\{x} => b",
    "a \{x => b",
    "a \{x}\{y} => b",
    "a | b => c",
    "a \{x...} y => b",
  )
  expect Pairs.parse("# Pairs\n{line}") fails InvalidLine { line: 2, .. }
}
