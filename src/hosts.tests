import ./helpers { read_outline }

const listed = """
  # Databases
  DB1.example.com. retired db7.example.com
  db2.example.com,retired
  db2.example.net  active  # moved
  backup.example.com retired
  cache retired
  cache.example.net active
  10.0.0.1 retired
  """

fn retired(source: Str) -> List<Text> {
  Hosts.parse(listed).retired_in(read_outline(source).page.blocks[0]).map(host => host.name)
}

test "a retired host is found however it's written" {
  source = each(
    "Ask Db1.Example.com.",
    "<pre>ssh root@db1.example.com:22",
    "<code>--host=<b>db1</b>.example.com.</code>",
    "<a href='https://db1.example.com/x'>graphs</a>",
    "<a href='/x?at=a%2Cdb1.example.com'>db1.example.com’s page</a>",
  )
  expect retired(source) == ["db1.example.com"]
}

test "a short name and a full one stand for each other" {
  expect retired("db1, cache.example.com, 10.0.0.1:80") == ["db1", "cache.example.com", "10.0.0.1"]
}

test "other names aren't reported" {
  expect retired(
    "db10 old-db1 db1.example.org db1.example.com.au 10.0.0.10 10 backup db2 cache.example.net <a href=#db1>x</a>"
  ) == []
}

test "a line that isn't understood is refused" {
  line = each("b", "b gone", "b active c", "b/24 retired", ". retired", "A retired")
  expect Hosts.parse("a active\n{line}") fails InvalidLine { line: 2, .. }
}
