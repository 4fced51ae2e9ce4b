fn reread(text: Str) -> Text { parse_terms(text).map(term => "{term}").join(" ") }

test reread {
  "1 2 3"             => "1 2 3"
  "1,-2, 3/6 ,4,\n"   => "1 -2 1/2 4"
  "1\r\n2\n\n\t3,\n4" => "1 2 3 4"
  " \n"               => ""
}

expect parse_terms("1 2, ,4") fails :missing_term(2)
expect parse_terms(",1") fails :missing_term(0)
expect parse_terms("1 0.333") fails :not_a_term("0.333")
expect parse_terms("1, 2, ...") fails :not_a_term("...")

table Separator | text: Str {
  space         | " "
  tab           | "\t"
  line          | "\r\n"
  comma         | ","
  loose_comma   | " ,\n "
}

test "no term is lost, split or moved, whatever separates them" (entries: List<(Int, Separator)>) {
  expect_read_or_unclear(entries)
}

// Few drawn lists are unclear.
test "six terms are read or rightly refused, with every choice of separators" {
  for choice in 0..5.pow(6) {
    expect_read_or_unclear(List.filled_by(6, i => (100 + i, Separator.all[choice / 5.pow(i) % 5])))
  }
}

fn expect_read_or_unclear(entries: [(Int, Separator)]) {
  text = entries.map(((number, separator)) => "{number}{separator.text}").join("")
  if is_in_pairs(entries.map(((_, separator)) => separator)) {
    expect parse_terms(text) fails :positions_and_terms
    return
  }

  read = reread(text) catch :unclear_commas(_) {
    // That's only right if another list would be written in just the same way.
    words = text.words().map(word => word.trim_chars(",")).filter(word => word.has(','))
    expect not words.is_empty() and words.all(word => word == regrouped(word) or is_decimal(word))
    return
  }

  expect read == entries.map(((number, _)) => "{number}").join(" ")
}

// True if these separators, each after a term, make three or more lines of two terms.
fn is_in_pairs(separators: [Separator]) -> Bool {
  ends_line = separators.map(separator => separator.text.has('\n'))
  pairs = ends_line.chunks(2).list()
  pairs.size >= 3
    and pairs.all(pair => pair.size == 2 and not pair[0])
    and pairs[..pairs.size - 1].all(pair => pair[1])
}

// For a word of integers and commas, as the tests above write them.
fn is_decimal(word: Str) -> Bool { word.count(",") == 1 and not word.contains(",-") }

// Writes the word's digits as one number, with commas between its thousands.
fn regrouped(word: Str) -> Text {
  var number = word.replace(",", "")
  var at = number.size - 3
  while at > 0 and number[at - 1].is_digit() {
    number.insert(at, ",")
    at -= 3
  }

  number
}

test "commas separate terms unless each word could be one number" {
  expect parse_terms("55,89,\n144,233") fails :unclear_commas("55,89")
  expect parse_terms("1000,200 300") fails :unclear_commas("1000,200")
  expect reread("55,89,144,\n233,377") == "55 89 144 233 377"
  expect reread("1,5") == "1 5"
  expect reread("16 384") == "16 384"
  expect reread("1,5/2 3") == "1 5/2 3"
  expect reread("100,200,300") == "100 200 300"
  expect reread("1000,200,300 400") == "1000 200 300 400"
  expect reread("1,-20 300") == "1 -20 300"
  expect reread("1/2,100/3 4") == "1/2 100/3 4"
  expect parse_terms("512, 1,024, 2,048") fails :unclear_commas("1,024")
  expect parse_terms("100,200,\n300,400") fails :unclear_commas("100,200")
}

test "a word that only looks like a number is refused, and never partly read" {
  word =
    each("1_000", "0x10", "2^5", "5!", "1-2", "--5", "+-5", "-", "/2", "1/+2", "1;2", "−5", "٣")
  expect parse_terms("7 {word} 8") fails :not_a_term(word)
}

// Some countries group digits with a space that doesn't break.
expect parse_terms("1\u{a0}000") fails :not_a_term(_)

// Dividing by a power of ten makes numbers of every length common.
type Places = Int where 0 <= it <= 18
data Drawn { number: Int, dropped: Places }

fn Drawn.value(self) -> Int { @number / 10.pow(@dropped) }

type SpacedTerms = List<(Drawn, Drawn?)> where it.size >= 2

test "terms with commas between their thousands are never read as other terms" (
  entries: SpacedTerms,
) {
  terms = entries.map(((top, bottom)) => {
    if bottom is some(divisor) and divisor.value() > 0 {
      "{top.value().with_commas()}/{divisor.value().with_commas()}"
    } else {
      top.value().with_commas()
    }
  })

  meant = reread(terms.join(" ").replace(",", ""))
  for separator in [" ", "\t", "\r\n", ", ", ",\n", " ,", " , "] {
    read = reread(terms.join(separator)) catch _ {
      expect terms.any(term => term.has(','))
      continue
    }

    expect read == meant
  }
}

table Divider  | text: Str {
  space        | " "
  tab          | "\t"
  comma        | ","
  spaced_comma | " , "
}

table LineEnd | text: Str {
  unix        | "\n"
  windows     | "\r\n"
  old_mac     | "\r"
  comma       | ",\n"
  blank_lines | " \n\n\t\r\n "
}

data Row { position: Drawn, divider: Divider, term: Drawn, end: LineEnd }
type Rows = List<Row> where it.size >= 3

fn Row.text(self) -> Text {
  "{@position.value()}{@divider.text}{@term.value()}{@end.text}"
}

test "positions in a table are never read as terms" (rows: Rows) {
  text = rows.map(row => row.text()).join("")
  expect parse_terms(text) fails :positions_and_terms
  expect parse_terms(text.trim()) fails :positions_and_terms
}

test "a table is refused as one before any other complaint" {
  text = each("1,000\n2,000\n3,000", "0,,1\n1,,2\n2,,4", "n a(n)\n0 1\n1 2")
  expect parse_terms(text) fails :positions_and_terms
}

type Width = Int where 1 <= it <= 3

test "lines that don't make a table are read as terms" (widths: List<Width>) {
  if widths.size >= 3 and widths.all(width => width == 2) { return }
  text = widths.map(width => "7 ".repeat(width)).join("\n")
  expect parse_terms(text).size == widths.sum(width => width)
}

table Sign | text: Str {
  unsigned | ""
  plus     | "+"
  minus    | "-"
}

// The ways that someone might write one number.
type Written = plain(Drawn) | thousands(Drawn) | decimal(Sign, whole: u32, places: u16)
type WrittenTerms = List<Written> where it.size >= 2

fn Written.text(self) -> Text {
  match self {
    :plain(number) => "{number.value()}"
    :thousands(number) => number.value().with_commas()
    :decimal(sign, whole, places) => "{sign.text}{whole},{places}"
  }
}

test "a number with commas of either kind is never read as several terms" (numbers: WrittenTerms) {
  words = numbers.map(number => number.text())
  for separator in [" ", "\t", ", ", " ,", " , "] {
    text = words.join(separator)
    if words.first_where(word => word.has(',')) is some(first) {
      expect parse_terms(text) fails :unclear_commas(first)
    } else {
      expect reread(text) == words.join(" ")
    }
  }

  count = parse_terms(words.join("\n")).size catch _ { return }
  expect count == words.size
}
