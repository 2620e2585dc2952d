// The characters of a title that support a value.
import ./spellings { Spelling }
import ./words { Span, Word }

// `span` counts code points from 0. Only `cite` makes one, so the text can't be a folded form.
// `spelling` says how far it is from the definition's.
pub type Evidence {
  pub readonly span: Span,
  pub readonly text: Text,
  pub readonly spelling: Spelling,
}

pub fn cite(title: [Char], span: Span, spelling: Spelling) -> Evidence {
  require span.end <= title.size
  claim result.span == span and result.spelling == spelling and result.is_exact(title)

  Evidence { span, text: Text.from_chars(title[span.start..span.end]), spelling }
}

pub spec fn Evidence.is_exact(self, title: [Char]) -> Bool {
  @span.end <= title.size
    and utf8_chars(@text) == title[@span.start..@span.end].map(c => Int(u32(c)))
}

// It starts with the first of these words of the title, and ends with the last.
pub spec fn Evidence.covers(self, cited: Span, split: [Word]) -> Bool {
  cited.end <= split.size
    and @span.start == split[cited.start].chars.start
    and @span.end == split[cited.end - 1].chars.end
}

// It lies within these words of the title, and isn't all of them.
pub spec fn Evidence.is_part_of(self, phrase: Span, split: [Word]) -> Bool {
  phrase.end <= split.size
    and split[phrase.start].chars.start <= @span.start
    and @span.end <= split[phrase.end - 1].chars.end
    and not @covers(phrase, split)
}
