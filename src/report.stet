// Puts what was found into words.
import printf
import ./outline { Outline }

// A runbook's text could otherwise move the cursor, or pass for a line of the report.
fn add_line(edit text: Text, line: Str) { text.add("{printf.replace_control_chars(line)}\n") }

pub fn list_steps(file: Str, outline: Outline) -> Text {
  var text = ""
  for step in 0..outline.steps.size {
    add_line(
      edit text,
      "{file}:{outline.line_of(step)}: {outline.step_name(step)}: {outline.summary(step)}",
    )
  }

  text
}
