import ./outline { Outline }
import ./page { Page }
import ./tokens { HtmlParser }
import ./words { Word }

pub fn read_outline(source: Str) -> Outline { Outline.of(Page.of(HtmlParser.tokenize(source))) }

// The words of the page's first block.
pub fn read_words(source: Str) -> List<Word> {
  words.split(read_outline(source).page.blocks[0].spans)
}
