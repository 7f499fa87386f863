// Reads one line of a rules file, a word at a time.
import scan

pub data Place { file: Text, line: Int }

// Why the rules are refused, and where to mend them, unless no line is at fault.
pub data Mistake { place: Place?, message: Text }

pub fn Place.mistake(self, message: Str) -> Mistake { Mistake { place: self, message } }
pub fn Place.show(self) -> Text { "{@file}:{@line}" }

pub fn Mistake.show(self) -> Text {
  if @place is some(place) { "{place.show()}: {@message}" } else { @message }
}

// A quoted text is one word, and keeps its quotes so that it's never taken for a keyword.
pub type Line { pub readonly place: Place, words: List<Text>, next: Size = 0 }

const word_end = ascii_set(" \t\r\n#\"")

pub fn Line.new(place: Place, text: Str) -> Line {
  if text.chars.any(c => c != '\t' and c.is_unsafe_to_print()) {
    fail place.mistake("this line has a control character")
  }

  var scanner = scan.new(text, scan.Comments { line: "#" }), words = List<Text>()
  while scanner.skip_to_token() is not none {
    if scanner.eat("\"") {
      words.push("\"{scanner.eat_until('"')}\"")
      if not scanner.eat("\"") { fail place.mistake("the closing quote is missing") }
    } else {
      words.push(scanner.eat_until_one_of(word_end))
    }
  }

  Line { place, words }
}

pub fn Line.is_done(self) -> Bool { @next == @words.size }

pub fn Line.expected(self, what: Str) -> Mistake {
  word = @words.get(@next) else return @place.mistake("expected {what}, but the line ends")
  @place.mistake("expected {what}, but found `{word}`")
}

pub fn Line.finish(self) {
  if not @is_done() { fail @expected("the end of the line") }
}

// Whether the words of this phrase come next.
pub fn Line.is_at(self, phrase: Str) -> Bool {
  for offset, word in phrase.words().list() {
    if not (@words.get(@next + offset) is some(found) and found == word) { return false }
  }

  true
}

// Consumes the phrase if it comes next.
pub fn Line.eat(edit self, phrase: Str) -> Bool {
  if not @is_at(phrase) { return false }
  @next += phrase.words().count()
  true
}

// Consumes the next word if `convert` can make something of it.
pub fn Line.accept<T: Owned>(edit self, convert: fn(Str) -> T?) -> T? {
  value = try convert(try @words.get(@next))
  @next += 1
  value
}

pub fn Line.need<T: Owned>(edit self, what: Str, convert: fn(Str) -> T?) -> T {
  @accept(convert) else fail @expected(what)
}

// One or more.
pub fn Line.need_list<T: Owned>(edit self, what: Str, convert: fn(Str) -> T?) -> List<T> {
  var values: List<T> = [@need(what, convert)]
  while @accept(convert) is some(value) { values.push(value) }
  values
}

pub fn Line.title(edit self) -> Text { @need("a name in double quotes", to_title) }

fn to_title(word: Str) -> Text? {
  title = (try (try word.strip_prefix("\"")).strip_suffix("\"")).trim()
  if title.is_empty() { none } else { title.replace("\t", " ") }
}

const id_form = "an id (lower-case letters, digits and hyphens)"

pub fn Line.id(edit self) -> Text { @need(id_form, to_id) }
pub fn Line.ids(edit self) -> List<Text> { @need_list(id_form, to_id) }

// An id may become a file's name, even on a disk that ignores case.
fn to_id(word: Str) -> Text? {
  if word.starts_with("-") or not word.bytes.all(c => c is 'a'..='z' | '0'..='9' | '-') {
    return none
  }

  word
}
