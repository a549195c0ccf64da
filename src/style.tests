import ./tokens { Attribute }

// The style of an `<ol class="steps" type="A">` inside another list.
fn styled(css: Str, own: Str = "") -> Style {
  var sheet = Sheet.new()
  sheet.add(css, "")
  attributes: List<Attribute> = [
    Attribute { name: "class", value: "steps" },
    Attribute { name: "type", value: "A" },
    Attribute { name: "style", value: own },
  ]
  sheet.style_of([
    StartTag { name: "ol", attributes: [], line: 1 },
    StartTag { name: "ol", attributes, line: 1 },
  ])
}

test "a rule beats the type attribute, and the style attribute beats a rule" {
  expect styled("").marker == :number(:upper_alpha)
  expect styled(`ol ol { list-style: inside lower-roman }`).marker == :number(:lower_roman)
  expect styled(`.steps { list-style: none }`, own: "LIST-STYLE-TYPE: decimal").marker
    == :number(:decimal)
}

test "the more specific rule wins, then the later one, unless one is important" {
  expect styled(`.steps { display: none } ol { display: block }`).display == :hidden
  expect styled(`ol { display: none } p, ol { display: block }`).display == :block
  expect styled(`ol { display: none !important }`, own: "display: block").display == :hidden
}

test "only rules for a screen apply" {
  expect styled(`@media print { ol { display: none } } ol { list-style: none }`)
    == Style { marker: :blank }
  expect styled(`@import "a"; @media screen { /* } */ ol { display: none } }`).display == :hidden
  expect styled(`@keyframes a { from { top: 0 } } ol { display: none }`).display == :hidden
}

test "what can't be worked out is noted" {
  expect styled(`@media (max-width: 9px) { ol { display: none } }`)
    == Style { marker: :number(:upper_alpha), is_uncertain: true }
  expect styled(`ol:first-child { list-style: none }`).is_uncertain
  expect styled(`ol { list-style: lower-greek }`).marker == :unknown
  expect styled(`ol:before { display: none; content: counter(a) }`)
    == Style { marker: :number(:upper_alpha), uses_counters: true }
}

test "any CSS can be read" (css: Text, own: Text) { _ = styled(css, own) }
