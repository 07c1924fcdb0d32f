// Reads a line of a script. Words are quoted as in a shell, but single quotes only go around a
// whole word.
import unicode
import ./requests { Place, Request }

const separators = ascii_set(" \t\r\n")

pub type Line = blank | session(name: Text, Action) | query(Query) | relabel
pub type Query = show(version: Size?) | history | labels | parked

pub type Action =
  | begin(version: Size?)
  | request(Request)
  | show
  | park
  | hand_over(relief: Text)
  | resume
  | update
  | commit
  | abort

pub table SyntaxError | message: Str {
  not_utf8            | "the line isn't UTF-8"
  carriage_return     | "end each line with a line feed"
  open_quote          | "a quote isn't closed"
  apostrophe          | "put a name that holds an apostrophe in double quotes"
  bare_hash           | "quote a name that holds #, or put a space after the # of a comment"
  bad_line            | "expected show, history, labels, parked, relabel, or a session's name and a colon"
  bad_action          | "expected begin, insert, move, reverse, remove, show, park, resume, update, commit or abort"
  bad_begin           | "expected begin, or begin at VERSION"
  bad_park            | "expected park, or park for NAME"
  bad_version         | "a version is a whole number, from 0"
  bad_insert          | "expected insert STOP PLACE"
  bad_move            | "expected move STOP PLACE, or move STOP through STOP PLACE"
  bad_reverse         | "expected reverse STOP through STOP"
  bad_remove          | "expected remove STOP"
  bad_place           | "expected after STOP, before STOP, between STOP and STOP, at start or at end"
  bad_name            | "a name can't be blank, have a space at either end or hold control characters"
}

pub fn parse(bytes: [u8]) -> Line {
  text = bytes.utf8() else fail SyntaxError.not_utf8

  // A script whose lines end in bare carriage returns arrives as one line. A comment in it would
  // then hide every step that follows.
  if text.cut('\r').1 is some(rest) and not unicode.trim(rest).is_empty() {
    fail SyntaxError.carriage_return
  }

  words = parse_words(text)
  match words {
    [] => :blank
    ["show"] => :query(:show(none))
    ["show", version] => :query(:show(parse_version(version)))
    ["history"] => :query(:history)
    ["labels"] => :query(:labels)
    ["parked"] => :query(:parked)
    ["relabel"] => :relabel
    [first, ..] => {
      name = first.strip_suffix(":") else fail SyntaxError.bad_line
      :session(parse_new_name(name), parse_action(name, words[1..]))
    }
  }
}

// Returns the words before any comment, without their quotes.
//
// A shell would drop the apostrophes in `remove O'Brien's`, and the number in `remove flat #2`. So
// single quotes have to go around a whole word, and a comment's # has to stand alone.
fn parse_words(line: Str) -> List<Text> {
  if unicode.trim(line).starts_with("#") { return [] }

  var rest = line.bytes[line.bytes.skip(0, separators)..], words = List<Text>()
  while not rest.is_empty() and rest[0] != '#' {
    var word = List<u8>()
    rest = if rest[0] == '\'' {
      parse_single_quoted(rest, edit word, is_first: words.is_empty())
    } else {
      parse_word(rest, edit word)
    }

    words.push(word.into_text() else fail SyntaxError.not_utf8)
    rest = rest[rest.skip(0, separators)..]
  }

  if rest.decode_char(1) is some((next, _)) and not next.is_space() { fail SyntaxError.bare_hash }

  words
}

// This and `parse_word` put the text's first word in `word`, and return what follows it.
fn parse_single_quoted(text: [u8], edit word: List<u8>, is_first: Bool) -> [u8] {
  (inside, some(after)) = text[1..].cut('\'') else fail SyntaxError.open_quote
  word.extend(inside)

  // The colon after a session's name may come after its quotes, as in `'relief 2': resume`.
  var rest = after
  if is_first and after.starts_with(":") {
    word.push(':')
    rest = after[1..]
  }

  if rest.first() is some(next) and not separators.has(next) { fail SyntaxError.apostrophe }

  rest
}

fn parse_word(text: [u8], edit word: List<u8>) -> [u8] {
  var is_escaped = false, is_quoted = false
  for at, byte in text {
    if is_escaped {
      // As in a shell, double quotes keep a backslash unless it comes before one of these.
      if is_quoted and byte is not ('"' | '\\' | '$' | '`') { word.push('\\') }
      word.push(byte)
      is_escaped = false
    } else if byte == '\\' {
      is_escaped = true
    } else if byte == '"' {
      is_quoted = not is_quoted
    } else {
      if not is_quoted and byte == '\'' { fail SyntaxError.apostrophe }
      if not is_quoted and separators.has(byte) { return text[at..] }

      word.push(byte)
    }
  }

  if is_escaped or is_quoted { fail SyntaxError.open_quote }

  []
}

fn parse_action(session: Str, words: [Text]) -> Action {
  match words {
    ["begin"] => :begin(none)
    ["begin", "at", version] => :begin(parse_version(version))
    ["begin", ..] => fail SyntaxError.bad_begin
    ["show"] => :show
    ["park"] => :park
    ["park", "for", name] => if name == session { :park } else { :hand_over(parse_new_name(name)) }
    ["park", ..] => fail SyntaxError.bad_park
    ["resume"] => :resume
    ["update"] => :update
    ["commit"] => :commit
    ["abort"] => :abort
    else => :request(parse_request(words))
  }
}

// A word's position says whether it's a keyword, so a stop can be called "end" or "through".
fn parse_request(words: [Text]) -> Request {
  match words {
    ["insert", stop, ..] => :insert(parse_new_name(stop), parse_place(words[2..]))
    ["insert", ..] => fail SyntaxError.bad_insert
    ["move", first, "through", last, ..] =>
      :move(parse_name(first), parse_name(last), parse_place(words[4..]))
    ["move", stop, ..] => :move(parse_name(stop), parse_name(stop), parse_place(words[2..]))
    ["move", ..] => fail SyntaxError.bad_move
    ["reverse", first, "through", last] => :reverse(parse_name(first), parse_name(last))
    ["reverse", ..] => fail SyntaxError.bad_reverse
    ["remove", stop] => :remove(parse_name(stop))
    ["remove", ..] => fail SyntaxError.bad_remove
    else => fail SyntaxError.bad_action
  }
}

fn parse_place(words: [Text]) -> Place {
  match words {
    ["at", "start"] => :start
    ["at", "end"] => :end
    ["after", stop] => :after(parse_name(stop))
    ["before", stop] => :before(parse_name(stop))
    ["between", before, "and", after] => :between(parse_name(before), parse_name(after))
    else => fail SyntaxError.bad_place
  }
}

fn parse_version(word: Str) -> Size {
  number = word.parse_digits(10) else fail SyntaxError.bad_version
  Size.of(number) else fail SyntaxError.bad_version
}

// A new name has to be visible, and can't hide a space at either end behind marks that don't show.
// Saved routes may hold names that aren't like that, and a script can still refer to those.
fn parse_new_name(word: Str) -> Text {
  shown = word.char_list().filter(char => not unicode.is_default_ignorable(char))
  for end in [shown.first(), shown.last()] {
    if end is not some(char) or char.is_space() { fail SyntaxError.bad_name }
  }

  parse_name(word)
}

// A route is printed with one name on each line, so a name has to stay on its line.
fn parse_name(word: Str) -> Text {
  if word.is_empty() or word != unicode.trim(word) { fail SyntaxError.bad_name }
  if word.chars.any(char => char.is_unsafe_to_print()) { fail SyntaxError.bad_name }

  word
}
