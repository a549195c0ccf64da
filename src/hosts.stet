// The host list, and the retired hosts that a runbook names.
import unicode
import ./lists { InvalidLine }
import ./page { Block }

type Status = active | retired(Text?)  // with the host that replaces it

// The names are in lower case.
pub type Hosts {
  statuses: Map<Text, Status> = Map(),
  by_short_name: Map<Text, List<Text>> = Map(),  // db1 stands for db1.example.com
}

pub fn Hosts.new() -> Hosts { Hosts {} }

const name_bytes = ascii_set_where(c => c is 'a'..='z' | 'A'..='Z' | '0'..='9' | '.' | '-' | '_')
const separators = ascii_set(" \t,")
const edge_marks = ascii_set(".-_")

// Each line is `NAME active`, `NAME retired` or `NAME retired REPLACEMENT`.
pub fn Hosts.parse(source: Str) -> Hosts {
  var hosts = Hosts {}
  for entry in lists.entries(source) {
    (text, _comment) = entry.text.cut('#')
    fields = text.split_in(separators).filter(field => not field.is_empty())
    (written, status) = match fields[..] {
      [name, "active"] => (name, Status.active)
      [name, "retired"] => (name, Status.retired(none))
      [name, "retired", replacement] => (name, Status.retired(replacement))
      else => fail InvalidLine {
        line: entry.line,
        reason: "expected NAME active, or NAME retired [REPLACEMENT]",
      }
    }

    host = written.trim_chars(edge_marks).lower_ascii()
    if host.is_empty() or host.skip(0, name_bytes) < host.size {
      fail InvalidLine {
        line: entry.line,
        reason: "{written} isn't a host's name or an IPv4 address",
      }
    }

    if hosts.statuses.get_or_insert(host, status) != status {
      fail InvalidLine {
        line: entry.line,
        reason: "an earlier line says something else of {written}",
      }
    }

    (short, _) = host.cut('.')
    if is_distinctive(short) { hosts.by_short_name.get_or_insert(short, []).push(host) }
  }

  hosts
}

// The first part of backup.example.com is also a plain word, and that of an address is a number.
fn is_distinctive(short: Str) -> Bool {
  short.bytes.any(byte => byte.is_letter()) and not short.bytes.all(byte => byte.is_letter())
}

pub data Retired { name: Text, replacement: Text?, line: Size }

// A name that's listed itself has the last word. Otherwise a short name and a full one stand for
// each other, as long as no active host could be meant.
fn Hosts.status_of(self, name: Str) -> Status? {
  claim if @statuses.get(name) is some(listed) { result == listed }

  if @statuses.get(name) is some(listed) { return listed }
  (short, domain) = name.cut('.')
  if domain is not none { return @statuses.get(short) }
  statuses = (try @by_short_name.get(name)).filter_map(host => @statuses.get(host))
  if statuses.has(:active) { :active } else { statuses.first() }
}

// Looks in the block's text and in the addresses that it links to. Each line names a host once.
pub fn Hosts.retired_in(self, block: Block) -> List<Retired> {
  var found = List<Retired>()
  for span in block.spans {
    (address, _) = (span.link else "").cut('#')
    text = "{span.text} {address.percent_decode() else address}".lower_ascii()
    for word in unicode.split_where(
      text,
      char => not (u8.of(Int(char)) is some(byte) and name_bytes.has(byte)),
    ) {
      name = word.trim_chars(edge_marks)
      some(:retired(replacement)) = @status_of(name) else continue
      _ = found.push_unique(Retired { name, replacement, line: span.line })
    }
  }

  found
}
