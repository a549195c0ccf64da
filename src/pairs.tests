import ./helpers { read_words }

const declared = """
  # Services
  systemctl stop \{unit...} => systemctl start \{unit...}
  systemctl stop \{unit...} => systemctl restart \{unit...}

  scale --to=0 \{app} => scale --to=\{count} \{app}
  pg_pause(); => pg_resume();
  mute \{host} => unmute-all
  """

fn commands(source: Str) -> List<Command> {
  pairs = Pairs.parse(declared)
  words = read_words(source)
  var found = List<Command>()
  for start in 0..words.size {
    found.append(pairs.read(words, start).map(each => each.command))
  }

  found
}

fn undoes(undo: Str, pause: Str) -> Bool {
  [paused] = commands("<pre>{pause}") else panic("one pause")
  not paused.is_undo and commands("<pre>{undo}").any(command => command.undoes(paused))
}

test "a command is found however it's dressed" {
  source = each(
    "<pre>$ sudo /bin/systemctl stop nginx",
    "<code>ssh db1 'systemctl  stop nginx' && true</code>",
    "<pre>systemctl -H db1 stop --now \\\n \"nginx\" > log",
    "Run systemctl stop nginx first.",
    "<pre><b>system</b>ctl stop&nbsp;<var>nginx</var>",
  )
  expect commands(source)
    == [Command { pause: 0, is_undo: false, values: Map.of_pairs([("unit", "nginx")]) }]
  expect commands(each("<pre>psql -c 'SELECT PG_PAUSE();'", "Call pg_pause().")).size == 1
}

test "words that only resemble a declared command aren't one" {
  expect commands(
    each(
      "<pre>systemctl stopped nginx",
      "<pre>systemctl stop\nnginx",
      "<pre>unmute db1",
      "<code>mute</code> it",
    )
  ) == []
}

expect commands("<pre>systemctl stop a b; c").map(command => command.values.values())
  == [["a"], ["b"]]

test "an undo has to be of the same thing" {
  expect undoes(each("systemctl start a", "systemctl restart b a"), "systemctl stop a")
  expect not undoes(
    each("systemctl start b", "systemctl start A", "pg_resume()"),
    "systemctl stop a",
  )
  expect undoes("scale --to=3 web", "scale --to=0 web")
    and not undoes("scale --to=0 web", "scale --to=0 web")
  expect undoes("unmute-all", "mute db1")
}

test "a line that isn't a pair is refused" {
  line = each(
    "a",
    "a => b => c",
    "a =>",
    "a => a",
    "\{x} => b",
    "a \{x => b",
    "a \{x}\{y} => b",
    "a | b => c",
    "a \{x...} y => b",
  )
  expect Pairs.parse("# Pairs\n{line}") fails InvalidLine { line: 2, .. }
}

// The commands that start at the first word, each with its quote.
fn read_first(pair: Str, source: Str) -> List<(Command, Text)> {
  all = read_words(source)
  Pairs.parse(pair).read(all, 0).map(found => (found.command, found.quote))
}

const scale_pair =
  `tool scale {app} -n={space} --replicas=0 => tool scale {app} -n={space} --replicas={count}`

// Values that could pass for another word of the command.
type Name = api | prod | scale | tool
type Count = Int where 0 <= it <= 2

// Where an option goes, and how it's written.
type Spelling { gap: u8, has_equals: Bool }

fn add_option(edit parts: List<Text>, name: Str, value: Str, spelling: Spelling) {
  separator = if spelling.has_equals { "=" } else { " " }
  parts.insert(1 + Int(spelling.gap) % parts.size, "{name}{separator}{value}")
}

// A command of `scale_pair`, by what its author meant and how it was written.
type Scale { app: Name, space: Name, count: Count, spellings: [Spelling; 2] }

fn Scale.parts(self) -> List<Text> {
  var parts: List<Text> = ["tool", "scale", @app.name]
  add_option(edit parts, "-n", @space.name, @spellings[0])
  add_option(edit parts, "--replicas", "{@count}", @spellings[1])
  parts
}

fn Scale.meaning(self) -> Command {
  var values = Map<Text, Text>()
  values["app"] = @app.name
  values["space"] = @space.name
  if @count > 0 { values["count"] = "{@count}" }
  Command { pause: 0, is_undo: @count > 0, values }
}

test "a pair's options mean the same however they're written" (scale: Scale, is_code: Bool) {
  text = scale.parts().join(" ")
  source = if is_code { "<pre>{text} --wait; ls" } else { "{text} and wait." }
  expect read_first(scale_pair, source) == [(scale.meaning(), text)]
}

// Says what each command at the first word is, as in "pause app=api".
fn reading(pair: Str, source: Str) -> Text {
  read_first(pair, source)
    .map(((command, _)) => {
      values = command.values.map((name, value) => " {name}={value}").sorted().join("")
      "{if command.is_undo { "undo" } else { "pause" }}{values}"
    })
    .join(", ")
}

const replicas_pair = `scale {app} --to=0 => scale {app} --to={count}`

test "the value of an option that the pair names is no other word" {
  expect reading(replicas_pair, each("<pre>scale --to 0", "<pre>scale api --to", "scale --to 3."))
    == ""
  expect reading(replicas_pair, "<pre>scale --to 3 --to 0 api") == "pause app=api"
  expect reading(replicas_pair, "<pre>scale --wait --to 0 api") == "pause app=api"
  expect reading(`stop --mode=now {unit...} => start`, "<pre>stop a --mode now b")
    == "pause unit=a, pause unit=b"
}

test "a value that starts with a dash is a number, or is spelled out in the pair" {
  expect reading(replicas_pair, "<pre>scale --to -1 api") == "undo app=api count=-1"
  expect reading(replicas_pair, "<pre>scale api --to --wait") == ""
  expect reading(`hold {app} --by=-STOP => free`, "<pre>hold --by -STOP api") == "pause app=api"
}

test "an option can be given more than once, and can have a placeholder in its name" {
  expect reading(`stop --unit={unit...} => start`, "<pre>stop --unit a -q --unit=b")
    == "pause unit=a, pause unit=b"
  expect reading(`set --var={other} --var=up=0 => reset`, "<pre>set --var up=0 --var a=1")
    == "pause other=a=1"
  expect reading(`set {app} --{flag}=off => reset`, "<pre>set --cache off api")
    == "pause app=api flag=cache"
}

test "an option of the next command isn't borrowed" {
  source = each(
    "<pre>scale api --to=3; scale web --to=0",
    "<pre>scale api --to=3 # not --to=0",
    "scale api --to=3 and then scale web --to=0.",
  )
  expect reading(replicas_pair, source) == "undo app=api count=3"
}

test "a pause that's listed with its options in two orders is one pause" {
  both = "scale \{app} --to=0 -q=1 => up \{app}\nscale -q=1 --to=0 \{app} => restore \{app}"
  expect reading(both, "<pre>scale api --to=0 -q=1") == "pause app=api"
}

table Extra | name: Str   | value: Str {
  cluster   | "-c"        | "prod"
  timeout   | "--timeout" | "60s"
  grace     | "--grace"   | "-1"
  context   | "--context" | "scale"
}

table Trailer | code: Str {
  nothing     | ""
  comment     | " # web --replicas=0"
  pipe        | " | tee web"
  output      | " > web"
  input       | " &lt;web 2>&1"
}

test "options that the pair doesn't name never change what a command in code means" (
  scale: Scale,
  extras: List<(Extra, Spelling)>,
  trailer: Trailer,
) {
  var parts = scale.parts()
  for (extra, spelling) in extras { add_option(edit parts, extra.name, extra.value, spelling) }
  found = read_first(scale_pair, "<code>{parts.join(" ")}{trailer.code}")
  expect found.map(each => each.0) == [scale.meaning()]
}

const drain_pair = `drain {node} => uncordon {node}`

test "a redirection or a comment never stands for a placeholder" (name: Name, trailer: Trailer) {
  expect reading(drain_pair, "<code>drain --force {name.name}{trailer.code}")
    == "pause node={name.name}"
  expect reading(drain_pair, "<code>drain --force{trailer.code}") == ""
}

test "a redirection can be anywhere in the command" {
  redirection = each("> log", ">>log", "2> log", "2>&1", "&>log", "&lt; list", "&lt;&lt;END")
  expect reading(replicas_pair, "<pre>scale {redirection} api --to=0") == "pause app=api"
  expect reading(replicas_pair, "<pre>scale api {redirection} --to 0") == "pause app=api"
  expect reading(replicas_pair, "<pre>scale api --to {redirection}") == ""
  expect reading(`stop {unit...} => start`, "<pre>stop api {redirection}") == "pause unit=api"
}

test "a redirection needs no space before it" {
  expect reading(drain_pair, each("<pre>drain node1>log", "<pre>drain 'node1'> log"))
    == "pause node=node1"
  expect reading(replicas_pair, "<pre>scale api --to=0>log") == "pause app=api"
}

test "not every angle bracket is a redirection" {
  node = each("<node>", "pool/<name>", "a->b")
  expect reading(drain_pair, "<pre>drain {node.replace("<", "&lt;")}") == "pause node={node}"
  expect reading(drain_pair, "<pre>drain 'lag>5'") == "pause node=lag>5"
  expect reading(replicas_pair, "<pre>scale &lt;app name> --to=0") == "pause app=<app name>"
}

test "a pair can have a redirection of its own" {
  expect reading(`echo 0 > {file} => echo 1 > {file}`, "<pre>echo -n 0 > /sys/x 2>&1")
    == "pause file=/sys/x"
}

test "the word after another option is its value, unless the pair needs it" {
  command = each(
    "drain --timeout 60s node1",
    "drain --timeout=60s node1 node2",
    "drain --force node1 --timeout 60s",
    "drain --force --timeout 60s node1",
    "drain --force -c prod --grace -1 node1",
    "drain -c prod -- node1",
    "drain --force node1</code> (<code>node2</code> is spare)",
  )
  expect reading(drain_pair, "<code>{command}") == "pause node=node1"
  expect reading(`ssh {host} stop {unit...} => start`, "<pre>ssh -p 22 db1 stop -q a b")
    == "pause host=db1 unit=a, pause host=db1 unit=b"
  expect reading(`drain --force {node} => uncordon`, "<pre>drain -c prod --force node1 node2")
    == "pause node=node1"
}

test "in prose, a placeholder takes the first word that fits" {
  expect reading(drain_pair, "drain --timeout 60s node1.") == "pause node=60s"
  expect reading(`drain node/{name} => uncordon`, "drain --timeout 60s node/a.") == "pause name=a"
}

table Token | text: Str {
  a         | "a"
  b         | "b"
  stop      | "stop"
  flag      | "-x"
  setting   | "--y=1"
}

type Tokens = List<Token> where it.size <= 9

// Reads a command in code as README.md words the rule, by trying every choice of values to use.
// Returns what stands for each placeholder, and how many words the quote has after "tool".
fn slow_reading(pattern: [Str], tokens: [Token]) -> (Map<Text, Text>, Int)? {
  operands = List.filled_by(tokens.size, at => at).filter(at => tokens[at] is :a | :b | :stop)
  values = operands.filter(at => tokens.get(at - 1) == :flag)
  var choices: List<List<Int>> = [[]]
  for value in values { choices = choices + choices.map(choice => choice + [value]) }
  choices.sort_by(choice => (choice.size, choice[..]))
  for used in choices {
    var meaning = Map<Text, Text>(), next = 0
    for at in operands.filter(at => used.has(at) or not values.has(at)) {
      (wanted, word) = (pattern[next], tokens[at].text)
      if wanted != "stop" {
        if meaning.get_or_insert(wanted, word) != word { break }
      } else if word != "stop" {
        if tokens.get(at - 1) == :setting { continue }
        break
      }

      next += 1
      if next == pattern.size { return (meaning, at + 1) }
    }
  }

  none
}

test "a pair takes as few options' values as will do, and the first of those" (tokens: Tokens) {
  pattern = each("x", "x y", "stop x", "x stop y", "x y x").words().list()
  pause = pattern.map(word => if word == "stop" { "stop" } else { "\{{word}}" }).join(" ")
  found = read_first("tool {pause} => undo", "<pre>tool {tokens.map(each => each.text).join(" ")}")
  expect found.first().map(((command, quote)) => (command.values, quote.count(" ")))
    == slow_reading(pattern, tokens)
}

const ssh_pair = `ssh {host} systemctl stop {unit} => ssh {host} systemctl start {unit}`

test "a pause isn't hidden by the way that a shell lets it be written" {
  expect reading(ssh_pair, "<pre>ssh db1 sudo systemctl stop api") == "pause host=db1 unit=api"
  expect reading(`echo 0 > {file} => echo 1 > {file}`, "<pre>echo 0 >/sys/x") == "pause file=/sys/x"
  expect commands("<pre>mysql --execute='mute db1'").size == 1
  expect commands("<pre>systemctl stop &lt;api> &lt;worker>").size == 2
  expect commands("<pre>scale &#8209;&#8209;to=0 api").size == 1
}

// Ways to run the command that goes between `head` and `tail`.
table Runner | head: Str           | tail: Str {
  direct     | ""                  | ""
  sudo       | "sudo "             | ""
  as_user    | "sudo -u postgres " | ""
  path       | "/usr/bin/"         | ""
  nohup      | "nohup sudo /bin/"  | " &amp;"
  quoted     | "'sudo "            | "'"
}

// Every pause in the code, wherever it starts.
fn pauses_in(pair: Str, code: Str) -> List<Text> {
  all = read_words("<pre>{code}")
  pairs = Pairs.parse(pair)
  List
    .filled_by(all.size, start => pairs.read(all, start))
    .flat_map(found => found.map(each => each.command.values.values().join(" ")))
}

test "a command means the same however the shell is asked to run it" {
  (outer, inner) = (each(Runner.all), each(Runner.all))
  unit = each("api-1", "'api-1'", "api&#8209;1")
  command = "ssh db1 {inner.head}systemctl stop {unit}{inner.tail}"
  expect pauses_in(ssh_pair, "{outer.head}{command}{outer.tail}") == ["db1 api-1"]

  opening = each("-c '", "-c'", "--command='", "--command=\"")
  expect pauses_in(ssh_pair, "su {opening}ssh db1 systemctl stop {unit}{opening.last_bytes(1)}")
    == ["db1 api-1"]
}

test "spaces round a pair's own redirection make no difference" {
  (listed, written) = (each(" > ", " >", "> ", ">"), each(" > ", " >", "> ", ">"))
  pair = "echo off{listed}\{file} => echo on > \{file}"
  expect pauses_in(pair, "echo off{written}/sys/x{each("", " 2>&1")}") == ["/sys/x"]
}

test "a last placeholder that repeats takes every name" {
  names = List.filled_by(3, _ => "{each("api", "<unit>", "web@<n>")}")
  ending = each("", ">log", " > log", " 2>&1")
  code = "stop {names.join(" ").replace("<", "&lt;")}"
  expect pauses_in(`stop {unit...} => start`, "{code} last{ending}") == names + ["last"]
}

expect pauses_in(`hold <{name}> => free`, "hold &lt;api>") == ["api"]

// What a half of a pair has after its program's name. Each word that a test fills in is an @.
table Half | pattern: Str         | command: Str     | names: Str {
  plain    | "all"                | "all"            | ""
  word     | `{a}`                | "@"              | "a"
  other    | `{b}`                | "@"              | "b"
  capital  | `{A}`                | "@"              | "A"
  repeated | `{a...}`             | "@"              | "a"
  option   | `--on={b}`           | "--on @"         | "b"
  two      | `node/{a} --for={c}` | "node/@ --for=@" | "a c"
}

test "a pair with placeholders on both sides tells things apart, or is refused" {
  (pause, undo) = (each(Half.all), each(Half.all))
  pair = "hold {pause.pattern} => free {undo.pattern}"
  is_general = pause == :plain or undo == :plain
  if not is_general and not pause.names.words().any(name => undo.names.words().has(name)) {
    expect Pairs.parse(pair) fails InvalidLine { line: 1, .. }
    return
  }

  thing = each("api", "web")
  held = read_first(pair, "<pre>hold {pause.command.replace("@", "api")}")[0].0
  freed = read_first(pair, "<pre>free {undo.command.replace("@", thing)}")[0].0
  expect freed.undoes(held) == (is_general or thing == "api")
}

test "a command inside quotation marks or $(…) is found, with its own blank" {
  (head, tail) = each(
    ("ssh db1 \"", "\""),
    ("ssh db1 -t \"sudo ", "; ls\" 'a b'"),
    ("x=$(ssh db1 ", ")"),
    ("`ssh db1 ", "`"),
  )
  (written, unit) = each(("api", "api"), ("'stop gap'", "stop gap"), ("&lt;an api>", "<an api>"))
  expect pauses_in(ssh_pair, "{head}systemctl stop {written}{tail}") == ["db1 {unit}"]
}

test "a pair's own words are found inside quotation marks" {
  expect pauses_in(`ssh {host} /opt/{app}/hold => free`, `ssh db1 "/opt/api/hold -f"`)
    == ["db1 api"]
  expect pauses_in(`tool {app} --do=hold => free`, `tool api --do "hold now"`) == ["api"]
  expect pauses_in(`mute {app} => free`, "ssh db1 'cd /\nmute api' && echo '=='") == ["api"]
  expect reading(drain_pair, "drain [--force] node1.") == "pause node=node1"
}

test "a redirection isn't a blank, and a blank isn't a redirection" {
  redirection = each(
    " &lt;in >out",
    " &lt; in > out",
    " &lt;in 2>err",
    " &lt;in 2> err",
    " &lt;in 2>&1",
    " &lt;in; echo x>out",
    " &lt;in | tr -d '>'",
    " > 'my log'",
    " 2>$(mktemp x)",
    ">log",
  )
  unit = each("api", "<an api>", "$(cat a 2>/dev/null)")
  code = "stop {unit.replace("<", "&lt;")}{redirection}"
  expect pauses_in(`stop {unit...} => start`, code) == [unit]
}

test "angle brackets are a blank if no file follows them" {
  node = each("<node 2>", "<primary|replica>", "< old node >", "<node's peer>")
  ending = each("", "; ls", " && ls", " --force", " > log")
  expect pauses_in(drain_pair, "drain {node.replace("<", "&lt;")}{ending}") == [node]
}

test "a blank may end in 2, or have an ampersand, with more of the command after it" {
  node = each("<old node 2>", "<db & cache>")
  expect pauses_in(drain_pair, "drain {node.replace("<", "&lt;")} now") == [node]
}
