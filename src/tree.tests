test "every way to root a tree gives the same pairs" {
  newick = each(
    "((A,B),(C,D))",
    "(((A,B),C),D)",
    "(A,(B,(C,D)))",
    "((A,(C,D)),B)",
    "(A,((C,D),B))",
    "((A,B),C,D)",
    "(A,B,(C,D))",
    "(A,(C,D),B)",
    " ( (A, B),\n\t(C, D) ) ;\n",
  )

  expect parse(newick) == Tree { a: "A", b: "B", c: "C", d: "D" }
}

expect parse("((Lena_1,Taïmyr),(E.c-2,_))").groups() == ["Lena_1", "Taïmyr", "E.c-2", "_"]

test "anything else is refused" {
  newick = each(
    "",
    "A,B,C,D",
    "(A,B,C,D)",
    "((A,B),C)",
    "((A,B),(C,D)",
    "((A,B),(C,D)),E",
    "((A,B),(C D))",
    "((A,),(C,D))",
    "((A:1,B),(C,D))",
  )

  expect parse(newick) fails :bad_shape
}

expect parse("((A,B),(C,A))") fails :repeated_group

expect parse("((A,B),(C,D))").alternatives().map(tree => tree.newick())
  == ["((A,C),(B,D))", "((A,D),(B,C))"]

test "no character leaves the parser stuck" (code: u8) {
  _ = parse("((A,B),{Char(code)}(C,D))") catch _ {}
}
