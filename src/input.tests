fn reread(text: Str) -> Text { parse_terms(text).map(term => "{term}").join(" ") }

test reread {
  "1 2 3"             => "1 2 3"
  "1,-2, 3/6 ,4,\n"   => "1 -2 1/2 4"
  "1\r\n2\n\n\t3,\n4" => "1 2 3 4"
  " \n"               => ""
}

expect parse_terms("1 2, ,4") fails :missing_term(2)
expect parse_terms(",1") fails :missing_term(0)
expect parse_terms("1 0.333") fails :not_a_term("0.333")
expect parse_terms("1, 2, ...") fails :not_a_term("...")
