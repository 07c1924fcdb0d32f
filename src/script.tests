fn by_ann(request: Request) -> Line { :session("ann", :request(request)) }

test "each kind of line" {
  expect parse(each("", "  ", "# it's a comment")) == :blank
  expect parse("show 3") == :query(:show(3))
  expect parse("ann: begin at 0  # yesterday's sheet") == :session("ann", :begin(0))
  expect parse(`ann: insert "Joe's door" after 'blue stairs'`)
    == by_ann(:insert("Joe's door", :after("blue stairs")))
  expect parse("ann: move a before b") == by_ann(:move("a", "a", :before("b")))
  expect parse("ann: move a through c at start") == by_ann(:move("a", "c", :start))
  expect parse("ann: reverse a through c") == by_ann(:reverse("a", "c"))
  expect parse("ann: remove café#2") == by_ann(:remove("café#2"))
}

test "a stop can be named like a keyword" {
  expect parse("ann: move through between end and at")
    == by_ann(:move("through", "through", :between("end", "at")))
}

test "mistakes" {
  expect parse([255]) fails :not_utf8
  expect parse("ann: remove Joe's") fails :open_quote
  expect parse("ann begin") fails :bad_line
  expect parse(each("ann:", "ann: jump", "ann: commit now")) fails :bad_action
  expect parse("ann: begin 3") fails :bad_begin
  expect parse(each("show -1", "show x", "show 99999999999999999999")) fails :bad_version
  expect parse("ann: insert") fails :bad_insert
  expect parse("ann: move") fails :bad_move
  expect parse("ann: reverse a b") fails :bad_reverse
  expect parse("ann: remove red door") fails :bad_remove
  expect parse(each("ann: insert a", "ann: insert red door at end")) fails :bad_place
  expect parse(
    each(": begin", "ann: remove ''", "ann: remove 'a '", "ann: remove 'a\rb'")
  ) fails :bad_name
}

test "a no-break space is blank too" { expect parse("ann: insert \u{a0} at end") fails :bad_name }
