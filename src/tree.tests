fn parse_four(newick: Str) -> Tree {
  family = parse(newick)
  family.tree_of(family.sets()[0])
}

test "every way to root a tree gives the same pairs" {
  newick = each(
    "((A,B),(C,D))",
    "(((A,B),C),D)",
    "(A,(B,(C,D)))",
    "((A,(C,D)),B)",
    "(A,((C,D),B))",
    "((A,B),C,D)",
    "(A,B,(C,D))",
    "(A,(C,D),B)",
    " ( (A, B),\n\t(C, D) ) ;\n",
  )

  expect parse_four(newick) == Tree { a: "A", b: "B", c: "C", d: "D" }
}

expect parse_four("((Lena_1,Taïmyr),(E.c-2,_))").groups() == ["Lena_1", "Taïmyr", "E.c-2", "_"]

test "branch lengths and support numbers are ignored" {
  newick = each(
    "((A:1,B),(C,D))",
    "((A:0.1,B:2e-3)95:0.05, (C:-0.01,D:1):0.3):0;",
    "(A:-1e-6,B:+.5,(C:1E+2,D:5.)0.98)100;",
    "( (A : 1 , B) 95 : 2 , (C, D) )",
  )

  expect parse_four(newick) == Tree { a: "A", b: "B", c: "C", d: "D" }
}

expect parse_four("((1:2,3)4,(5,6))").groups() == ["1", "3", "5", "6"]

test "they have to be numbers" {
  word = each("x", "nan", "inf", "-", ".", "1e", "1.2.3", "95/100", "0x1", "1_0", "1[&x]")
  newick = each("((A:@,B),(C,D))", "((A,B)@,(C,D))", "((A,B)9:@,(C,D))", "((A,B),(C,D))@;")
  expect parse(newick.replace("@", word)) fails :bad_number
}

expect parse("((A:,B),(C,D))") fails :bad_number

test "anything else is refused" {
  newick = each(
    "",
    "A,B,C,D",
    "(A,B,C,D)",
    "((A,B),C)",
    "((A,B),(C,D)",
    "((A,B),(C,D)),E",
    "((A,B),(C D))",
    "((A,),(C,D))",
    "((A,B,C),D)",
    "(((A,B)),(C,D))",
    "(((A,B),(C,D)))",
    "((A),B,(C,D))",
    "((A,B),(C,D));;",
    "((A:1:2,B),(C,D))",
    "((A,B):1 95,(C,D))",
    "((:1,B),(C,D))",
    "(".repeat(100_000),
  )

  expect parse(newick) fails :bad_shape
}

expect parse("((A,B),(C,A))") fails :repeated_group

expect parse_four("((A,B),(C,D))").alternatives().map(tree => tree.newick())
  == ["((A,C),(B,D))", "((A,D),(B,C))"]

test "no character leaves the parser stuck" (code: u8) {
  _ = parse("((A,B),{Char(code)}(C,D))") catch _ {}
}
