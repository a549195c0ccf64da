"""The Python side of tokens.stet. It only splits the page: what the tags mean is decided in Stet."""
import re
from html.parser import HTMLParser

from stet import Attribute, Characters, EndTag, StartTag, Token

REST_OF_COMMENT = re.compile(r"-?>|.*?(?:--!?>|\Z)", re.DOTALL)


class Tokenizer(HTMLParser):
    """The overrides are for markup that html.parser reads differently from a browser."""

    CDATA_CONTENT_ELEMENTS = ("script", "style", "title", "textarea", "iframe", "noscript")

    def __init__(self):
        super().__init__()
        self.tokens = []

    def handle_starttag(self, tag, attrs):
        attributes = [Attribute(name, value or "") for name, value in attrs]
        self.tokens.append(Token.start(StartTag(tag, attributes, self.getpos()[0])))

    def handle_startendtag(self, tag, attrs):
        # The slash in <li/> means nothing in HTML. It does in SVG, which has these elements too.
        self.handle_starttag(tag, attrs)
        if tag in ("svg", "title", "style"):
            self.handle_endtag(tag)

    def handle_endtag(self, tag):
        self.tokens.append(Token.end(EndTag(tag)))

    def handle_data(self, data):
        self.tokens.append(Token.characters(Characters(data, self.getpos()[0])))

    def parse_comment(self, i, report=True):
        # A comment that isn't closed hides the rest of the page.
        return REST_OF_COMMENT.match(self.rawdata, i + len("<!--")).end()

    def parse_marked_section(self, i, report=True):
        # html.parser raises an error for a <![...]> that it doesn't know.
        return self.parse_bogus_comment(i)


def tokenize(source):
    tokenizer = Tokenizer()
    tokenizer.feed(source.replace("\r\n", "\n").replace("\r", "\n"))
    tokenizer.close()
    return tokenizer.tokens
