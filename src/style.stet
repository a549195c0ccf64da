// The few CSS properties that decide what a reader sees, on which lines and with what numbers.
import html/css_syntax
import html/specificity
import ./numbering { Format }
import ./selectors { Selector }
import ./tokens { StartTag }

pub type Display = hidden | list_item | block | other
pub type Marker = number(Format) | bullet | blank | unknown

pub data Style {
  display: Display = :other,
  marker: Marker? = none,  // none if it's inherited
  is_struck: Bool = false,
  uses_counters: Bool = false,  // the page draws numbers of its own, which aren't worked out here
  is_uncertain: Bool = false,  // a rule that couldn't be evaluated may change the display or marker
}

type Property = display(Display) | marker(Marker?) | struck(Bool) | counter | unknown_display
type Declaration { property: Property, is_important: Bool }

type Rule {
  selector: Selector,
  specificity: Int,
  is_certain: Bool,
  declarations: List<Declaration>,
}

pub type Sheet { rules: List<Rule> = [] }

pub fn Sheet.new() -> Sheet { Sheet {} }

const rule_stops = ascii_set("\{};")

// What a pair of braces is for. `applies` is none if that can't be worked out, and `selectors` is
// none outside a rule.
type Scope { applies: Bool?, selectors: Text? = none }

// Adds the text of a `<style>` element, which has the given `media` attribute.
pub fn Sheet.add(edit self, css: Str, media: Str) {
  text = css_syntax.strip_comments(css)
  var rest = text[..], scopes: List<Scope> = [Scope { applies: applies_on_screen(media) }]
  loop {
    (before, after) = css_syntax.cut_outside(rest, rule_stops)
    stop = rest.get(before.size)
    if stop == '{' {
      scopes.push(scopes[scopes.size - 1].enter(before))
    } else if scopes[scopes.size - 1].selectors is some(selector_list)
        and not scopes.any(scope => scope.applies == false) {
      is_certain = scopes.all(scope => scope.applies == true)
      @add_rule(selector_list, read_declarations(before), is_certain)
    }

    if stop == '}' and scopes.size > 1 { _ = scopes.pop() }
    rest = after else break
  }

  @rules.sort_by(rule => rule.specificity)
}

// Returns the scope of the braces that come after `written`.
fn Scope.enter(self, written: Str) -> Scope {
  // A browser passes over the marks of an HTML comment, which Word puts round a sheet.
  prelude = written.trim().trim_prefix("-->").trim().trim_prefix("<!--").trim()
  at_rule = prelude.strip_prefix("@") else {
    // A nested rule is taken without the selectors round it, so it may match too much.
    return Scope { applies: if @selectors is none { true } else { none }, selectors: prelude }
  }

  name = at_rule[..css_syntax.name_size(at_rule)]
  applies: Bool? = match name.lower_ascii() {
    "media" => applies_on_screen(at_rule[name.size..])
    "supports" | "layer" | "container" | "scope" => none
    else => false
  }

  Scope { applies, selectors: @selectors }
}

fn applies_on_screen(queries: Str) -> Bool? {
  if queries.is_blank() { true } else { css_syntax.evaluate_media(queries, (_, _) => none) }
}

fn Sheet.add_rule(edit self, selector_list: Str, declarations: [Declaration], is_certain: Bool) {
  if declarations.is_empty() { return }
  for source in css_syntax.split_outside(selector_list, ",") {
    selector = Selector.parse(source)
    @rules.push(Rule {
      is_certain: is_certain and not selector.is_partial,
      specificity: specificity.of(source),
      declarations: declarations.filter(
        each => each.property is :counter or not selector.is_pseudo_element
      ),
      selector,
    })
  }
}

fn read_declarations(block: Str) -> List<Declaration> {
  css_syntax.split_outside(block.lower_ascii(), ";").filter_map(declaration => {
    (name, rest) = declaration.cut(':')
    (value, priority) = css_syntax.cut_outside(try rest, "!")
    Declaration {
      property: try read_property(name.trim(), value.trim()),
      is_important: priority is not none,
    }
  })
}

fn read_property(name: Str, value: Str) -> Property? {
  match name {
    "display" if value == "none" => :display(:hidden)
    "display" if value.starts_with("revert") or value.contains("var(") => :unknown_display
    "display" if value.contains("list-item") => :display(:list_item)
    "display" => :display(if is_block_level(value) { :block } else { :other })
    "list-style" | "list-style-type" => :marker(read_marker(value))
    "text-decoration" | "text-decoration-line" => :struck(value.contains("line-through"))
    "counter-reset" | "counter-set" | "counter-increment" if value.contains("list-item") => :counter
    "content" if value.contains("counter") => :counter
    else => none
  }
}

fn is_block_level(display: Str) -> Bool {
  display.cut(' ').0 is "block" | "flex" | "grid" | "flow-root" or display.starts_with("table")
}

fn read_marker(value: Str) -> Marker? {
  if value is "inherit" | "unset" { return none }
  kinds = css_syntax.split_at_spaces(value)
    .filter(word => word is not "inside" | "outside" and not word.starts_with("url("))
  kind = kinds.first_where(word => word != "none")
    else return if kinds.is_empty() { :bullet } else { :blank }
  marker_named(kind)
}

table marker_named(name: Str) -> Marker {
  "decimal"                                   => :number(:decimal)
  "decimal-leading-zero"                      => :number(:decimal_leading_zero)
  "lower-alpha" or "lower-latin"              => :number(:lower_alpha)
  "upper-alpha" or "upper-latin"              => :number(:upper_alpha)
  "lower-roman"                               => :number(:lower_roman)
  "upper-roman"                               => :number(:upper_roman)
  "disc" or "circle" or "square" or "initial" => :bullet
  else                                        => :unknown
}

table format_for_type(attribute: Str) -> Format? {
  "1"  => :decimal
  "a"  => :lower_alpha
  "A"  => :upper_alpha
  "i"  => :lower_roman
  "I"  => :upper_roman
  else => none
}

// What a browser gives an element before any of the page's CSS.
fn default_style(element: StartTag) -> Style {
  var style = Style {}
  match element.name {
    "ol" => style.marker = :number(:decimal)
    "ul" | "menu" => style.marker = :bullet
    "li" => style.display = :list_item
    "div" | "p" => style.display = :block
    "del" | "s" | "strike" => style.is_struck = true
    "script" | "style" | "title" | "template" | "noscript" => style.display = :hidden
    else => {}
  }

  if element.get("hidden") is some(value) and value != "until-found" { style.display = :hidden }
  if element.name is "ol" | "li" and format_for_type(element.get("type") else "") is some(format) {
    style.marker = :number(format)
  }

  style
}

// `lineage` is the element's ancestors, outermost first, and then the element.
pub fn Sheet.style_of(self, lineage: [StartTag]) -> Style {
  require not lineage.is_empty()

  element = lineage[lineage.size - 1]
  var certain = List<Declaration>(), possible = List<Declaration>(), is_uncertain = false
  for rule in @rules {
    if not rule.selector.matches(lineage) { continue }
    if rule.is_certain {
      certain.extend(rule.declarations)
      possible.extend(rule.declarations)
    } else {
      if rule.declarations.any(each => each.property is not :struck(_)) { is_uncertain = true }
      if rule.selector.is_specific() {
        possible.append(
          rule.declarations.filter(each => each.property is :display(:list_item | :block | :other))
        )
      }
    }
  }

  own = read_declarations(css_syntax.strip_comments(element.get("style") else ""))
  var style = cascade(element, certain + own)

  // What a reader may be able to show, such as a tab, has to be checked.
  if style.display == :hidden { style.display = cascade(element, possible + own).display }
  if is_uncertain { style.is_uncertain = true }
  style
}

fn cascade(element: StartTag, take declarations: List<Declaration>) -> Style {
  // The sort is stable, and the last declaration wins.
  declarations.sort_by(declaration => declaration.is_important)
  var style = default_style(element)
  for declaration in declarations {
    match declaration.property {
      :display(display) => style.display = display
      :marker(marker) => style.marker = marker
      :struck(is_struck) => style.is_struck = is_struck
      :counter => style.uses_counters = true
      :unknown_display => style.is_uncertain = true
    }
  }

  style
}
