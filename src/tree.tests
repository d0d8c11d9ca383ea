import sim

fn parse_four(newick: Str) -> Tree {
  family = parse(newick)
  family.tree_of(family.sets()[0])
}

test "every way to root a tree gives the same pairs" {
  newick = each(
    "((A,B),(C,D))",
    "(((A,B),C),D)",
    "(A,(B,(C,D)))",
    "((A,(C,D)),B)",
    "(A,((C,D),B))",
    "((A,B),C,D)",
    "(A,B,(C,D))",
    "(A,(C,D),B)",
    " ( (A, B),\n\t(C, D) ) ;\n",
  )

  expect parse_four(newick) == Tree { a: "A", b: "B", c: "C", d: "D" }
}

expect parse_four("((Lena_1,Taïmyr),(E.c-2,_))")
  == Tree { a: "Lena_1", b: "Taïmyr", c: "E.c-2", d: "_" }

test "branch lengths and support numbers are ignored" {
  newick = each(
    "((A:1,B),(C,D))",
    "((A:0.1,B:2e-3)95:0.05, (C:-0.01,D:1):0.3):0;",
    "(A:-1e-6,B:+.5,(C:1E+2,D:5.)0.98)100;",
    "( (A : 1 , B) 95 : 2 , (C, D) )",
  )

  expect parse_four(newick) == Tree { a: "A", b: "B", c: "C", d: "D" }
}

expect parse_four("((1:2,3)4,(5,6))") == Tree { a: "1", b: "3", c: "5", d: "6" }

test "they have to be numbers" {
  word = each("x", "nan", "inf", "-", ".", "1e", "1.2.3", "95/100", "0x1", "1_0", "1[&x]")
  newick = each("((A:@,B),(C,D))", "((A,B)@,(C,D))", "((A,B)9:@,(C,D))", "((A,B),(C,D))@;")
  expect parse(newick.replace("@", word)) fails :bad_number
}

expect parse("((A:,B),(C,D))") fails :bad_number

test "anything else is refused" {
  newick = each(
    "",
    "A,B,C,D",
    "(A,B,C,D)",
    "((A,B),C)",
    "((A,B),(C,D)",
    "((A,B),(C,D)),E",
    "((A,B),(C D))",
    "((A,),(C,D))",
    "((A,B,C),D)",
    "((A,B,C),(D,E))",
    "((A,B),C,D,E)",
    "((((((((((((A,B),C),D),E),F),G),H),I),J),K),L),M)",
    "(((A,B),(C,D)),((E,F),(G,H)),((I,J),(K,(L,M))))",
    "(((A,B)),(C,D))",
    "(((A,B),(C,D)))",
    "((A),B,(C,D))",
    "((A,B),(C,D));;",
    "((A:1:2,B),(C,D))",
    "((A,B):1 95,(C,D))",
    "((:1,B),(C,D))",
    "(".repeat(100_000),
  )

  expect parse(newick) fails :bad_shape
}

expect parse("((A,B),(C,A))") fails :repeated_group
expect parse("((A,B),(C,(D,B)))") fails :repeated_group

expect parse_four("((A,B),(C,D))").alternatives().map(tree => tree.newick())
  == ["((A,C),(B,D))", "((A,D),(B,C))"]

test "no character leaves the parser stuck" (code: u8) {
  _ = parse("((A,B),{Char(code)}(C,D))") catch _ {}
}

fn trees_of(family: Family) -> List<Text> { family.sets().map(set => family.tree_of(set).newick()) }

test "each set has the tree that's left when the other groups are removed" {
  family = parse(" ((A:1, B)95:2, (C,E), D);")
  expect family.newick == "((A,B),(C,E),D)"
  expect trees_of(family)
    == ["((A,B),(C,E))", "((A,B),(C,D))", "((A,B),(E,D))", "((A,D),(C,E))", "((B,D),(C,E))"]
}

test "twelve groups may be nested as deeply as they can be" {
  newick = each(
    "(((((((((((A,B),C),D),E),F),G),H),I),J),K),L)",
    "(A,(B,(C,(D,(E,(F,(G,(H,(I,(J,(K,L)))))))))))",
  )

  expect parse(newick).newick == newick and parse(newick).sets().size == 495
}

// A plain version of a tree, whose groups are numbered in the written order.
type Node = leaf(Int) | fork(List<Node>)

fn any_node(start: Int, end: Int) -> Node {
  if end - start == 1 { return :leaf(start) }

  cut = start + 1 + Sim.below(end - start - 1)
  :fork([any_node(start, cut), any_node(cut, end)])
}

fn any_root(groups: Int) -> Node {
  :fork([first, second]) = any_node(0, groups) else panic("there are several groups")
  if first is :fork(parts) and sim.one_of([true, false]) { return :fork(parts + [second]) }
  if second is :fork(parts) and sim.one_of([true, false]) { return :fork([first] + parts) }
  :fork([first, second])
}

// Writes the tree with only the groups that are kept.
fn Node.pruned(self, kept: [Int], name: fn(Int) -> Text) -> Text? {
  match self {
    :leaf(group) => if kept.has(group) { name(group) } else { none }
    :fork(parts) => {
      left = parts.filter_map(part => part.pruned(kept, name))
      if left.size > 1 { "({left.join(",")})" } else { left.first() }
    }
  }
}

test "any tree's sets are those that pruning it gives, in the written order" (extra: u8) {
  groups = List.filled_by(4 + extra % 9, group => group)
  root = any_root(groups.size)
  newick = root.pruned(groups, group => "g{group}") else ""
  family = parse(newick)
  expect family.newick == newick

  // There are as many as there are ways to choose four, and each comes after the one before.
  (n, sets) = (groups.size, family.sets().map(set => set.map(group => Int(group))))
  expect sets.size == n * (n - 1) * (n - 2) * (n - 3) / 24
  for i in 1..sets.size { expect sets[i - 1].sorted() < sets[i].sorted() }
  for set in sets {
    [w, x, y, z] = set.sorted() else panic("a set has four groups")
    expect w < x < y < z
    expect set == match root.pruned(set, _ => "_") else "" {
      "((_,_),(_,_))" | "(((_,_),_),_)" | "(_,(_,(_,_)))" | "((_,_),_,_)" | "(_,_,(_,_))" => [
        w,
        x,
        y,
        z,
      ]
      "((_,(_,_)),_)" | "(_,((_,_),_))" | "(_,(_,_),_)" => [w, z, x, y]
      else => panic("four groups have no other shape")
    }
  }
}
