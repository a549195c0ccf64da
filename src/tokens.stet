// Splits HTML into tags and text with Python's html.parser. tokens.py answers the port.
import glue

pub data Attribute { name: Text, value: Text }

// The tag's name and its attributes' names are in lower case.
pub data StartTag { name: Text, attributes: List<Attribute>, line: Size }
pub data EndTag { name: Text }

// Character references are already decoded.
pub data Characters { text: Text, line: Size }

pub type Token = start(StartTag) | end(EndTag) | characters(Characters)

pub port HtmlParser {
  tokenize(source: Str) readonly -> List<Token> fails glue.LibraryError
}

// If an attribute is repeated, a browser uses the first.
pub fn StartTag.get(self, name: Str) -> Str? {
  attribute = try @attributes.first_where(each => each.name == name)
  attribute.value
}

pub fn StartTag.has_class(self, is_wanted: fn(Str) -> Bool) -> Bool {
  @get("class") is some(classes) and classes.words().any(name => is_wanted(name))
}
