import ./cues { found }
import ./helpers { check_page, check_steps, count_paused, pause, resume }

test "each phrase that ends the procedure is read as a stop" {
  phrase = each("stop", "stop here", "you're done", "done", "do not proceed", "skip to the end")
  expect found("If it works, {phrase}.") == "stop: {phrase}"
  expect found(each("If it fails stop", "Escalate and stop.", "stop and page the DBA"))
    == "stop: stop"
}

test "an order to stop is one however politely it's given, and whatever its reason" {
  opening =
    each("", "please ", "you should ", "you must ", "we must ", "you need to ", "you have to ")
  phrase = each("stop", "stop here", "abort", "stop the procedure", "end the procedure")
  closing = each("", " now", " here", " immediately", " because it's up", ": it's up", " and page")
  expect found("If so, {opening}{phrase}{closing}.").starts_with("stop: ")
  expect found("If so, {opening}{phrase} the service{closing}.") == ""
}

test "skipping the rest is an ending wherever skipping the remaining steps is" {
  phrase = each(
    "skip the remaining steps",
    "skip the rest",
    "skip the rest of the steps",
    "skip the rest of the procedure",
  )
  opening = each("", "If so, ", "If so, you can ", "Page and ", "Healthy: ")
  closing = each("", ".", "; page", " if it's up", " and page", " (it's up)", " because it's up")
  expect found("{opening}{phrase}{closing}") == "stop: {phrase}"
  expect found("{opening}{phrase} of the output{closing}") == ""
  expect found("{opening}do not {phrase}{closing}") == ""
}

test "a stop that shares its object with one of README's verbs isn't an ending" {
  opening = each("", "If so, ", "You must ", "Wait and ")
  joiner = each(" and", ",")
  verb = each("start", "restart", "disable", "remove", "delete", "drain", "mask")
  expect found("{opening}stop{joiner} {verb} the node.") == ""
  expect found("{opening}stop{joiner} page the DBA.") == "stop: stop"
}

test "a stop is an ending with other words around it" {
  step =
    each("If so, you must stop.", "If so, you're done here.", "If so, stop here because it's up.")
  expect count_paused(check_steps([pause, step, "Run {resume}."])) == 1
}

// The report on a step with these words, between a pause and its undo.
fn report_on(words: Str) -> List<Text> {
  check_page("<h1>A</h1><ol><li>Run pause a.<li>{words}<li>Run resume a.</ol>")
}

// A line of the source ends before the phrase, since the report has to give the phrase's own line.
fn expect_same_with_only(opening: Str, phrase: Str, condition: Str) {
  expected = report_on("{opening}\n{phrase} {condition}")
  expect report_on("{opening}\n{phrase} only {condition}") == expected
  expect report_on("{opening} only\n{phrase} {condition}") == expected
}

test "every phrase that ends is the same with \"only\" before it or before its condition" {
  phrases = stop_phrases + bare_endings
  phrase = phrases[each(0..phrases.size)] + each("", " now")
  expect_same_with_only("", phrase, each("if it is up.", "when it is up."))
}

test "\"only\" changes no stop whatever is round it, and makes no other phrase a stop" {
  opening = each(
    "Wait and",
    "Healthy:",
    "You can",
    "You should",
    "We need to",
    "The writes should",
    "If it fails",
    "If so, wait. Otherwise",
    "Go to step 3, or please",
    "Run resume a, then",
    "<ul><li>",
  )
  phrase = each("stop", "stop here", "abort", "skip the rest", "stop the cache")
  condition = each(
    "if it is up.",
    "when it is up",
    "when needed.",
    "if db2 or db3 is up; otherwise wait.",
    "if:<ul><li>it is up</ul>",
  )
  expect_same_with_only(opening, phrase, condition)
}

test "\"only\" before the \"if\" of a stop hides no pause, wherever that \"if\" is" {
  words = each(
    "Stop if it is up.",
    "Stop, if it is up.",
    "Stop (if it is up).",
    "Stop - if it is up.",
    "Stop and page the DBA if it is down.",
    "if it is up, stop.",
    "if it is up stop.",
    "if it is up then stop.",
    "if it is up:<ul><li>Stop.</ul>",
    "Wait, and if it is up, stop.",
    "Wait, but if it is up, stop.",
    "If it is up, wait. Run resume a. if not, stop.",
  )
  expect report_on(words)[0].contains("still paused")
  expect report_on(words.replace("if ", "only if ")) == report_on(words)
}

test "\"only\" makes no ending without an \"if\" or a \"when\" straight after the phrase" {
  expect found(
    each(
      "Stop only the replica if it is down.",
      "Only stop the cache if it is full.",
      "Stop only.",
      "Only stop.",
      "Only stop and wait.",
      "Stop only <code>if</code>.",
    )
  ) == ""
}

expect found(each("Do not stop only if it is up.", "Do not only stop if it is up.")) == ""
