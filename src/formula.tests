import ./samples { rule_of }

fn written(lead: List<Int>, multipliers: List<List<Int>>) -> Text {
  equation(rule_of(lead, multipliers), step: 1)
}

test written {
  [1], []                              => "a(n) = 0"
  [1], [[1], [1]]                      => "a(n) = a(n-1) + a(n-2)"
  [2], [[-1], [0], [-11]]              => "2*a(n) = -a(n-1) - 11*a(n-3)"
  [1, 0], [[0, 1], [0, -3]]            => "a(n) = n*a(n-1) - 3*n*a(n-2)"
  [1, 1], [[2, -4]]                    => "(n + 1)*a(n) = -(4*n - 2)*a(n-1)"
  [0, 0, 1], [[-1, 0, 5], [-1, 1, -1]] => "n^2*a(n) = (5*n^2 - 1)*a(n-1) - (n^2 - n + 1)*a(n-2)"
}
