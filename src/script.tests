import shlex
import ./helpers

fn by_ann(request: Request) -> Line { :session("ann", :request(request)) }

test "each kind of line" {
  expect parse(each("", "  ", "# it's a comment")) == :blank
  expect parse("show 3") == :query(:show(3))
  expect parse("ann: begin at 0  # yesterday's sheet") == :session("ann", :begin(0))
  expect parse(`ann: insert "Joe's door" after 'blue stairs'`)
    == by_ann(:insert("Joe's door", :after("blue stairs")))
  expect parse("ann: move a before b") == by_ann(:move("a", "a", :before("b")))
  expect parse("ann: move a through c at start") == by_ann(:move("a", "c", :start))
  expect parse("ann: reverse a through c") == by_ann(:reverse("a", "c"))
  expect parse("ann: remove café#2") == by_ann(:remove("café#2"))
}

test "a stop can be named like a keyword" {
  expect parse("ann: move through between end and at")
    == by_ann(:move("through", "through", :between("end", "at")))
}

test "a park is a handover only if it's for another session" {
  expect parse(each("ann: park", "ann: park for ann", `"ann": park for 'ann'`))
    == :session("ann", :park)

  relief = each("bo", "Ann", "for", "relief 2")
  expect parse("ann: park for '{relief}'") == :session("ann", :hand_over(relief))
}

test "mistakes" {
  expect parse([255]) fails :not_utf8
  expect parse("ann: remove {each(`'Joe`, `"Joe's`, `Joe\`)}") fails :open_quote
  expect parse(
    "ann: remove {each(`Joe's`, `$'it\'s #1'`, `'flat':`, `'flat'#2`)}"
  ) fails :apostrophe
  expect parse("ann begin") fails :bad_line
  expect parse(each("ann:", "ann: jump", "ann: commit now")) fails :bad_action
  expect parse("ann: begin 3") fails :bad_begin
  expect parse(
    "ann: park {each("bo", "for", "to bo", "for relief 2", "for ann now")}"
  ) fails :bad_park
  expect parse(each("show -1", "show x", "show 99999999999999999999")) fails :bad_version
  expect parse("ann: insert") fails :bad_insert
  expect parse("ann: move") fails :bad_move
  expect parse("ann: reverse a b") fails :bad_reverse
  expect parse("ann: remove red door") fails :bad_remove
  expect parse(each("ann: insert a", "ann: insert red door at end")) fails :bad_place
  expect parse(
    each(": begin", "ann: remove ''", "ann: remove 'a '", "ann: remove 'a\tb'")
  ) fails :bad_name
  expect parse(each("ann: remove 'a\rb'", "show\r# today")) fails :carriage_return
}

test "a no-break space is blank too" { expect parse("ann: insert \u{a0} at end") fails :bad_name }

// The claims about a line start from what it's parsed as. So try each name in each position.
test "every word of a request is read as the stop that it was typed for" {
  names: List<Text> = ["a", "through", "and", "end", "# 4", "Joe's \"door\""]
  shift = each(0..6)
  words = List.filled_by(4, at => copy names[(shift + at) % 6])
  typed = words.map(word => helpers.typed(word))
  (place, where_to) = each(
    (Place.start, "at start"),
    (:end, "at end"),
    (:after(words[2]), "after {typed[2]}"),
    (:before(words[2]), "before {typed[2]}"),
    (:between(words[2], words[3]), "between {typed[2]} and {typed[3]}"),
  )

  stretch = "{typed[0]} through {typed[1]}"
  expect parse("ann: insert {typed[0]} {where_to}") == by_ann(:insert(words[0], place))
  expect parse("ann: move {typed[0]} {where_to}") == by_ann(:move(words[0], words[0], place))
  expect parse("ann: move {stretch} {where_to}") == by_ann(:move(words[0], words[1], place))
  expect parse("ann: reverse {stretch}") == by_ann(:reverse(words[0], words[1]))
  expect parse("ann: remove {typed[0]}") == by_ann(:remove(words[0]))
}

test "a name of nothing but a zero-width space is blank" {
  expect parse("ann: insert \u{200b} at end") fails :bad_name
}

type Look = ink | space | nothing

table Mark    | text: Str  | look: Look {
  letter      | "a"        | :ink
  heart       | "\u{2764}" | :ink
  space       | " "        | :space
  wide_space  | "\u{3000}" | :space
  zero_width  | "\u{200b}" | :nothing
  non_joiner  | "\u{200c}" | :nothing
  soft_hyphen | "\u{ad}"   | :nothing
  filler      | "\u{3164}" | :nothing
  emoji_style | "\u{fe0f}" | :nothing
  order_mark  | "\u{feff}" | :nothing
}

// Marks that don't show have their uses beside others, as in Persian or an emoji.
test "a new name is accepted just when what shows of it begins and ends with ink" (
  marks: List<Mark>,
) {
  name = marks.map(mark => mark.text).join("")
  shown = marks.map(mark => mark.look).filter(look => look != :nothing)
  (line, meaning) = each(
    ("ann: insert '{name}' at end", by_ann(:insert(name, :end))),
    ("'{name}': commit", :session(name, :commit)),
    ("ann: park for '{name}'", :session("ann", :hand_over(name))),
  )

  if shown.first() == :ink and shown.last() == :ink {
    expect parse(line) == meaning
  } else {
    expect parse(line) fails :bad_name
  }
}

test "a saved stop can be removed even if its name is invisible" {
  expect parse("ann: remove \u{200b}") == by_ann(:remove("\u{200b}"))
}

test "a # that's quoted, escaped or inside a word is part of the name" {
  (typed, name) = each(
    (`"#1"`, "#1"),
    (`'#2'`, "#2"),
    (`\#3`, "#3"),
    (`flat#4`, "flat#4"),
    (`flat\ #5`, "flat #5"),
    (`"flat # 6"`, "flat # 6"),
  )
  expect parse("ann: insert {typed} at end") == by_ann(:insert(name, :end))
}

test "a flat's number after a # and a space is still a comment" {
  expect parse("ann: remove flat # 2") == by_ann(:remove("flat"))
}

table Piece  | text: Str | is_space: Bool {
  hash       | "#"       | false
  digit      | "2"       | false
  accent     | "é"       | false
  apostrophe | "'"       | false
  quote      | `"`       | false
  backslash  | `\`       | false
  space      | " "       | true
  tab        | "\t"      | true
  no_break   | "\u{a0}"  | true
}

test "what follows a step is dropped only after a # that stands alone" (rest: List<Piece>) {
  step = each(
    "show",
    "ann: begin",
    "ann: park for relief",
    "ann: remove flat",
    "ann: insert flat#4 after 'flat #2'",
    `ann: move "the \" #1" before flat\ #5`,
    `ann: reverse it\'s" #1" through ""#2\\`,
  )
  line = "{step}{each(" ", "\t")}#{rest.map(piece => piece.text).join("")}"
  if rest.is_empty() or rest[0].is_space {
    expect parse(line) == parse(step)
  } else {
    expect parse(line) fails :bare_hash
  }
}

test "a line that begins with # is a comment, whatever follows" (pieces: List<Piece>) {
  indent = pieces.filter(piece => piece.is_space).map(piece => piece.text).join("")
  expect parse("{indent}#{pieces.map(piece => piece.text).join("")}") == :blank
}

// A part of a word, as it's typed and as it's meant. A bare apostrophe has no meaning.
table Part      | typed: Str | meant: Str? {
  letter        | "é"        | "é"
  dollar        | "$"        | "$"
  inner_hash    | "a#"       | "a#"
  bare          | "'"        | none
  escaped       | `\'`       | "'"
  double_quoted | `"a ' #'"` | "a ' #'"
  inner_quote   | `"\"'\\"`  | `"'\`
  escaped_space | `a\ b`     | "a b"
  escaped_quote | `\"`       | `"`
  backslash     | `\\`       | `\`
}

// Returns a line with a word in one of the places where a name can go, and what the line means.
fn line_with(typed: Str, name: Text) -> (Text, Line) {
  (step, meaning) = each(
    ("{typed}: commit", Line.session(name, :commit)),
    ("ann: park for {typed}", :session("ann", :hand_over(name))),
    ("ann: insert {typed} after 'the well'", by_ann(:insert(name, :after("the well")))),
    ("ann: reverse\t'a'\tthrough {typed}", by_ann(:reverse("a", name))),
  )
  ("{step}{each("", "\r", " # it's Tom's", "\t# Tom's")}", meaning)
}

test "an apostrophe in a word is either kept or refused" (first: Part, rest: List<Part>) {
  parts = (if first is :bare { [Part.letter, first] } else { [first, Part.letter] }).list() + rest
  (line, meaning) =
    line_with(parts.map(part => part.typed).join(""), parts.filter_map(part => part.meant).join(""))
  if parts.has(:bare) {
    expect parse(line) fails :apostrophe
  } else {
    expect parse(line) == meaning
  }
}

test "single quotes count just when they end with their word" (
  inside: List<Piece>,
  tail: List<Part>,
) {
  name = "<{inside.filter(piece => piece is not (:apostrophe | :tab)).map(piece => piece.text).join("")}>"
  parts = tail[..each(0, tail.size)]
  (line, meaning) = line_with("'{name}'{parts.map(part => part.typed).join("")}", name)
  if parts.is_empty() {
    expect parse(line) == meaning
  } else {
    expect parse(line) fails :apostrophe
  }
}

test "a step that's accepted has the words that a shell would give it" {
  marks = "a \"'\\$`#:é".char_list()
  var lines: List<Text> = ["a ", "'a"]
  for _ in 0..4 {
    lines = lines.flat_map(line => marks.map(mark => "{line}{mark}"))
    for line in lines {
      words = parse_words(line) catch _ { continue }
      expect words == shlex.split(line, skip_comments: true)
    }
  }
}

test "a carriage return is a mistake just when more than white space follows it" (
  before: List<Piece>,
  after: List<Piece>,
) {
  start = each("", "# Monday", "show", "ann: begin # ", "ann: remove 'a", `ann: remove "a`, "oops")
  head = start + before.map(piece => piece.text).join("")
  space = after.filter(piece => piece.is_space).map(piece => piece.text).join("\r")
  expect outcome_of("{head}\r{space}") != "end each line with a line feed"

  hidden = after.first_where(piece => not piece.is_space)?.text else "ann: commit"
  line = "{head}\r{space}{hidden}{each("", "\r")}"
  expect outcome_of(line) == "end each line with a line feed"
  expect parse(concat([line, [255]])) fails :not_utf8
}

fn outcome_of(line: Str) -> Text {
  _ = parse(line) catch mistake { return mistake.message }
  "accepted"
}
