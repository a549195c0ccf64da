// The host list, and the retired hosts that a runbook names.
import unicode
import ./lists { InvalidLine }
import ./page { Block, Span }
import ./words

type Status = active | retired(Text?)  // with the host that replaces it

// The names are in lower case.
pub type Hosts {
  statuses: Map<Text, Status> = Map(),
  by_short_name: Map<Text, List<Text>> = Map(),  // db1 and db1.prod stand for db1.prod.example.com
}

pub fn Hosts.new() -> Hosts { Hosts {} }

const name_bytes = ascii_set_where(c => c is 'a'..='z' | 'A'..='Z' | '0'..='9' | '.' | '-' | '_')
const separators = ascii_set(" \t,")
const edge_marks = ascii_set(".-_")

// Each line is `NAME active`, `NAME retired` or `NAME retired REPLACEMENT`.
pub fn Hosts.parse(source: Str) -> Hosts {
  var hosts = Hosts {}
  for entry in lists.entries(source) {
    (text, _comment) = entry.text.cut('#')
    fields = text.split_in(separators).filter(field => not field.is_empty())
    (written, status) = match fields[..] {
      [name, "active"] => (name, Status.active)
      [name, "retired"] => (name, Status.retired(none))
      [name, "retired", replacement] => (name, Status.retired(replacement))
      else => fail InvalidLine {
        line: entry.line,
        reason: "expected NAME active, or NAME retired [REPLACEMENT]",
      }
    }

    host = written.trim_chars(edge_marks).lower_ascii()
    if host.is_empty() or host.skip(0, name_bytes) < host.size {
      fail InvalidLine {
        line: entry.line,
        reason: "{written} isn't a host's name or an IPv4 address",
      }
    }

    if hosts.statuses.get_or_insert(host, status) != status {
      fail InvalidLine {
        line: entry.line,
        reason: "an earlier line says something else of {written}",
      }
    }

    for short in short_names(host) {
      if is_distinctive(short) { hosts.by_short_name.get_or_insert(short, []).push(host) }
    }
  }

  hosts
}

// The name cut short at each of its dots, longest first.
fn short_names(name: Str) -> List<Text> {
  claim every at in 0..name.size {
    if can_cut(name, at) { result.has(name[..at]) }
  }

  claim every short in result { can_cut(name, short.size) and short == name[..short.size] }

  var found = List<Text>()
  for at in reverse 0..min(name.size, max_name_size + 1) {
    if name[at] == '.' and not is_address(name[..at]) { found.push(name[..at]) }
  }

  found
}

pub spec fn can_cut(name: Str, at: Int) -> Bool {
  name.get(at) == '.' and at <= max_name_size and not is_address(name[..at])
}

// An IP address, or the start of one, is never short for anything.
pub fn is_address(name: Str) -> Bool {
  name.has('.') and not name.bytes.any(byte => byte.is_letter())
}

// The first part of backup.example.com is also a plain word, and that of an address is a number.
fn is_distinctive(short: Str) -> Bool {
  short.bytes.any(byte => byte.is_letter()) and not short.bytes.all(byte => byte.is_letter())
}

pub data Retired { name: Text, replacement: Text?, line: Size }

// A name that's listed itself has the last word. Otherwise a short name and a full one stand for
// each other, as long as no active host could be meant.
fn Hosts.status_of(self, name: Str) -> Status? {
  claim if @statuses.get(name) is some(listed) { result == listed }
  claim (result is some(:retired(_))) == @is_retired(name)

  if @statuses.get(name) is some(listed) { return listed }
  meant = (@by_short_name.get(name) else []) + short_names(name)
  statuses = meant.filter_map(host => @statuses.get(host))
  if statuses.has(:active) { :active } else { statuses.first() }
}

// The name is short for a host with this status, or such a host's name is short for it.
pub spec fn Hosts.could_mean(self, name: Str, is_active: Bool) -> Bool {
  (@by_short_name.get(name) is some(longer) and any host in longer { @lists_as(host, is_active) })
    or any at in 0..name.size { can_cut(name, at) and @lists_as(name[..at], is_active) }
}

pub spec fn Hosts.lists_as(self, name: Str, is_active: Bool) -> Bool {
  @statuses.get(name) is some(status) and (status == :active) == is_active
}

// The name is that of a retired host, or stands for one and for no active host.
pub spec fn Hosts.is_retired(self, name: Str) -> Bool {
  if @statuses.has(name) {
    @lists_as(name, is_active: false)
  } else {
    @could_mean(name, is_active: false) and not @could_mean(name, is_active: true)
  }
}

// Each line names a host once.
pub fn Hosts.retired_in(self, block: Block) -> List<Retired> {
  claim every name in names_in(block) {
    if @is_retired(name.text) {
      any host in result { host.name == name.text and host.line == name.line }
    }
  }

  claim every host in result { @is_retired(host.name) }

  var found = List<Retired>()
  for name in names_in(block) {
    some(:retired(replacement)) = @status_of(name.text) else continue
    _ = found.push_unique(Retired { name: name.text, replacement, line: name.line })
  }

  found
}

// A word that could be a host's name.
pub data Name { text: Text, line: Size }

const max_name_size = 253  // This is the limit in DNS.

// Looks in the block's text in the footnotes that it cites, and in the addresses of their links,
// pictures and frames.
pub fn names_in(block: Block) -> List<Name> {
  names_among(block.spans) + block.citations.flat_map(citation => names_among(citation.spans))
}

fn names_among(spans: [Span]) -> List<Name> {
  var names = List<Name>(), unfinished = ""
  for span in spans {
    text = as_seen(span.text)

    // Markup may come in the middle of a name, as in db<code>1</code>, or between two names.
    first_end = text.skip(0, name_bytes)
    joined = if unfinished.is_empty() or first_end == 0 {
      ""
    } else {
      "{unfinished}{text[..first_end]}"
    }

    decoded = if text.has('%') { as_seen(unescaped(text)) } else { "" }
    addresses = as_seen("{linked_address(span.link else "")} {linked_address(span.source else "")}")
    for word in name_words("{joined} {text} {decoded} {addresses}") {
      names.push(Name { text: word, line: span.line })
    }

    last_start = (text.bytes.find_last_where(byte => not name_bytes.has(byte)) else -1) + 1
    if last_start > 0 { unfinished.clear() }
    unfinished = "{unfinished.last_bytes(max_name_size)}{text[last_start..]}"
  }

  names
}

fn as_seen(text: Str) -> Text {
  if text.is_ascii() { return text.lower_ascii() }
  var seen = ""
  for char in text.chars {
    if words.as_seen(char) is some(shown) { seen.push_char(shown.lower_ascii()) }
  }

  seen
}

// An anchor's name isn't a host's, but a dashboard may take one after the #, as in #/nodes/db1.
fn linked_address(link: Str) -> Text {
  (page, fragment) = link.cut('#')
  unescaped(if fragment is some(rest) and (rest.has('/') or rest.has('=')) { link } else { page })
}

fn unescaped(address: Str) -> Text {
  if address.percent_decode() is some(decoded) { return decoded }

  // A stray % doesn't keep the other escapes from being read.
  pieces = address.split('%').list()
  pieces[0] + pieces[1..].map(piece => "%{piece}".percent_decode() else "%{piece}").join("")
}

fn name_words(text: Str) -> List<Text> {
  var found = List<Text>()
  for word in unicode.split_where(
    text,
    char => not (u8.of(Int(char)) is some(byte) and name_bytes.has(byte)),
  ) {
    if word.is_empty() { continue }
    found.push(word.trim_chars(edge_marks))

    // A name may be run together with an option, as in -hdb1, or with dots or a dash in prose.
    if word.strip_prefix("-h") is some(rest) { found.push(rest.trim_chars(edge_marks)) }
    if word.contains("..") or word.contains("--") {
      spaced = word.replace("..", " ").replace("--", " ")
      for part in spaced.words() { found.push(part.trim_chars(edge_marks)) }
    }

    // Both ends of 10.0.0.1-10.0.0.5 are named.
    if word.has('-') and not word.bytes.any(byte => byte.is_letter()) {
      for part in word.split('-') { found.push(part.trim_chars(edge_marks)) }
    }
  }

  found
}
