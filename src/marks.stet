// Finds the marks in a block of a note, and words the cards that they ask for.
import ./tokens { Line, Token, evened }

// The cards of one line are drawn in this order.
pub type Kind = question | definition | reverse_definition | hidden_phrase

// What a card asks and what it hides, with the line of the note that it comes from.
pub data Draft { line: Int, kind: Kind, question: Text, answer: Text }

pub table Mistake | message: Str {
  unclosed_phrase | `"{{" is never closed, so it makes no card`
  empty_phrase    | `"{{}}" hides nothing, so it makes no card`
  no_question     | "nothing comes before the colons, so they make no card"
  no_answer       | "nothing comes after the colons, so they make no card"
  mark_in_math    | `a mark between dollar signs is read as math; write \$ for a dollar sign`
}

pub data Warning { line: Int, mistake: Mistake }

pub data Marked {
  title: Text = "",  // what the block lends as context to those below it
  drafts: List<Draft> = [],
  warnings: List<Warning> = [],
}

// Stands in for hidden text.
pub const gap = "[...]"

// Lines that are read together, as one card or as the text around some hidden phrases.
type Passage { line: Int, tokens: List<Token>, marks: Strongest }

// The strongest kind of mark in some text.
type Strongest = nothing | phrase | separator

pub fn read(block: Str, first_line: Int) -> Marked {
  var marked = Marked {}
  for at, passage in join_wrapped(tokens.scan(block, first_line)) {
    if at == 0 { marked.title = title_of(passage.tokens) }
    marked.add_sides(passage)
    marked.add_hidden_phrases(passage)
  }

  marked
}

// Wrapped lines are joined as Markdown joins them, except that a glossary may have a card on each.
table starts_new_passage(so_far: Strongest, line: Strongest) -> Bool {
  :separator | :separator or :phrase => true
  :phrase    | :separator            => true
  _          | _                     => false
}

fn join_wrapped(take lines: List<Line>) -> List<Passage> {
  var passages = List<Passage>()
  for line in take lines {
    marks = strongest(line.tokens)
    if edit passages.last() is some(last) and not starts_new_passage(last.marks, marks) {
      last.tokens.append(line.tokens)
      if marks is not :nothing { last.marks = marks }
    } else {
      passages.push(Passage { line: line.number, tokens: line.tokens, marks })
    }
  }

  passages
}

fn strongest(line: [Token]) -> Strongest {
  if line.any(token => token is :separator(_)) { return :separator }
  if line.any(token => token is :hidden(_)) { :phrase } else { :nothing }
}

// A parent that's a card itself lends only its question, and keeps its answer back.
fn title_of(passage: [Token]) -> Text {
  wording(passage[..passage.find_where(token => token is :separator(_)) else passage.size])
}

// The first separator splits the passage, and any others are part of the answer.
fn Marked.add_sides(edit self, passage: Passage) {
  line = passage.line
  at = passage.tokens.find_where(token => token is :separator(_)) else return
  front = wording(passage.tokens[..at])
  back = wording(passage.tokens[at + 1..])
  if front.is_empty() {
    @warnings.push(Warning { line, mistake: :no_question })
  } else if back.is_empty() {
    @warnings.push(Warning { line, mistake: :no_answer })
  } else if passage.tokens[at] is :separator(:two_way) {
    @drafts.push(Draft { line, kind: :definition, question: front, answer: back })
    @drafts.push(Draft { line, kind: :reverse_definition, question: back, answer: front })
  } else {
    @drafts.push(Draft { line, kind: :question, question: front, answer: back })
  }
}

// A phrase that's marked twice makes one card, which hides it in both places.
fn Marked.add_hidden_phrases(edit self, passage: Passage) {
  line = passage.line
  var phrases = Set<Text>()
  for token in passage.tokens {
    match token {
      :hidden(phrase) if phrase.is_empty() => {
        @warnings.push(Warning { line, mistake: :empty_phrase })
      }
      :hidden(phrase) => _ = phrases.add(phrase)
      :unclosed => @warnings.push(Warning { line, mistake: :unclosed_phrase })
      :mark_in_math => @warnings.push(Warning { line, mistake: :mark_in_math })
      :words(_) | :separator(_) => {}
    }
  }

  for answer in phrases {
    question = wording(passage.tokens, hiding: answer)
    @drafts.push(Draft { line, kind: :hidden_phrase, question, answer })
  }
}

fn wording(passage: [Token], hiding: Str? = none) -> Text {
  var text = ""
  for token in passage {
    text.add(match token {
      :hidden(phrase) if hiding == phrase => gap
      :hidden(words) | :words(words) => words
      :separator(separator) => separator.spelling
      :unclosed => "\{\{"
      :mark_in_math => ""
    })
  }

  evened(text)
}
