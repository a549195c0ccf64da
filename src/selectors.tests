import ./tokens { Attribute }

fn element(name: Str, attributes: [(Str, Str)] = []) -> StartTag {
  StartTag {
    name,
    attributes: attributes.map(((key, value)) => Attribute { name: key, value }),
    line: 1,
  }
}

fn selects_inner_list(source: Str) -> Bool {
  Selector.parse(source).matches([
    element("div", [("class", "wiki page"), ("id", "main")]),
    element("ol"),
    element("li"),
    element("ol", [("type", "a")]),
  ])
}

test "a selector matches by name, class, id, attribute and ancestors" {
  expect selects_inner_list(
    each("OL", "*", "ol ol", "div.page.wiki ol", "#main>ol > li>ol", "ol[type='a']", "[type]")
  )
}

test "a selector doesn't match if any of its parts doesn't" {
  expect not selects_inner_list(
    each("li", "ol ol ol", "ol > ol", ".pag ol", "#other ol", "ol[type=i]", "ol.wiki")
  )
}

test "a part that isn't understood is passed over, and noted" {
  source = each("ol:not(.a, .b)", "p + ol", "ol[type^=b]", "ol:first-child")
  expect selects_inner_list(source) and Selector.parse(source).is_partial
}

expect Selector.parse("li:before").is_pseudo_element
  and Selector.parse("li::marker").is_pseudo_element

test "any selector can be read" (source: Text) { _ = selects_inner_list(source) }
