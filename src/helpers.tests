import ./outline { Outline }
import ./page { Page }
import ./tokens { HtmlParser }

pub fn read_outline(source: Str) -> Outline { Outline.of(Page.of(HtmlParser.tokenize(source))) }
