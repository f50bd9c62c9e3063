// Short ways for tests to build pages, the JSON of their articles, and layouts.
import json
import ./page { Block, Heading, Inline, ItemList, Level, Link, Page, PlainText, Span }
import ./writer { Layout }

pub fn article(blocks: [Block]) -> Text { json.encode_deep(page_of(blocks)) }
pub fn page_of(blocks: [Block]) -> Page { Page { blocks } }
pub fn heading(level: Level, content: [Inline]) -> Block { :heading(Heading { level, content }) }
pub fn paragraph(content: [Inline]) -> Block { :paragraph(Span { content }) }
pub fn prose(words: Str) -> Block { paragraph([text(words)]) }
pub fn bullets(items: [List<Block>]) -> Block { :list(ItemList { ordered: false, items }) }
pub fn steps(items: [List<Block>]) -> Block { :list(ItemList { ordered: true, items }) }
pub fn literal(lines: Str) -> Block { :literal(PlainText { text: lines }) }

pub fn text(words: Str) -> Inline { :text(PlainText { text: words }) }
pub fn code(words: Str) -> Inline { :code(PlainText { text: words }) }
pub fn bold(content: [Inline]) -> Inline { :bold(Span { content }) }
pub fn italic(content: [Inline]) -> Inline { :italic(Span { content }) }
pub fn link(target: Str, content: [Inline]) -> Inline { :link(Link { target, content }) }

pub fn at_width(width: Int) -> Layout { Layout { width, by_sentence: false } }
