// Works out whether a script always gets to one of its commands. Nothing in it is evaluated.
import ./words { Word }

// Something that's been opened, and the word that will close it.
type Open { closer: Str, is_conditional: Bool }

// Whether the code that comes before the command at `start` may keep it from being run.
pub fn may_pass_over(words: [Word], start: Size) -> Bool {
  first = (words[..start].find_last_where(word => not word.is_code) else -1) + 1
  var open = List<Open>()
  var is_fallback = false  // the line has had an ||
  var is_quoted = false    // the line has had an echo, or is a comment in SQL
  var latest: Str = "\n"
  for at in first..start {
    word = words[at]
    is_comment = word.text != "\n" and (word.is_aside or word.text == "#")
    if is_comment { continue }

    previous = replace(edit latest, word.text[..])
    is_message = is_quoted and not word.is_mark and previous is not ";" | "&" | "|"
    if is_message { continue }

    match word.text {
      "\n" => {
        // After an operator, the command carries on below.
        if previous is not "|" | "&" { is_fallback = false }
        is_quoted = false
      }
      "|" if previous == "|" => is_fallback = true
      "echo" => is_quoted = true
      "--" if previous == "\n" => is_quoted = true
      "if" if not is_sql_clause(words[at + 1..]) =>
        open.push(Open { closer: "fi", is_conditional: true })
      "case" => open.push(Open { closer: "esac", is_conditional: true })
      "\{" => open.push(Open { closer: "}", is_conditional: is_fallback })
      else => if open.find_last_where(each => each.closer == word.text) is some(closed) {
        open.truncate(closed)
      }
    }
  }

  is_fallback or is_quoted or open.any(each => each.is_conditional)
}

// As in "drop table if exists".
fn is_sql_clause(after_if: [Word]) -> Bool {
  after_if.first_where(word => word.text != "not")?.text == "exists"
}
