import server/scenarios
import ./command { draw_wide, with_tool }
import ./samples { read_budget, read_rows, tree_text }

test "rows in any order become a tree, with the largest child first" {
  expect read_rows("Arts,Music,Opera,5\nScience,Physics,Laser,7.5\nArts,Drama,Mime,6\n")
    == " 18.50 (Arts 11.00 (Drama 6.00 (Mime 6.00), Music 5.00 (Opera 5.00)), "
      + "Science 7.50 (Physics 7.50 (Laser 7.50)))"
}

test "an award can sit at any level" {
  expect read_rows("Arts,,Prize,2\n,,Reserve,1\n") == " 3.00 (Reserve 1.00, Arts 2.00 (Prize 2.00))"
  expect tree_text(read_budget("Award,Amount\nPrize,2")) == " 2.00 (Prize 2.00)"
}

test "rows with the same names stay separate awards" {
  expect read_rows("Arts,,Trip,2\nArts,,Trip,2\n,,Arts,1\n")
    == " 5.00 (Arts 1.00, Arts 4.00 (Trip 2.00, Trip 2.00))"
}

test "departments with one name in two faculties stay separate" {
  expect read_rows("A,Office,x,2\nB,Office,y,1\n")
    == " 3.00 (A 2.00 (Office 2.00 (x 2.00)), B 1.00 (Office 1.00 (y 1.00)))"
}

test "groups with equal amounts keep their order, after any such awards" {
  expect read_rows("A,,a,1\nB,,b,1\n,,c,1\n") == " 3.00 (c 1.00, A 1.00 (a 1.00), B 1.00 (b 1.00))"
}

test "equal awards keep their order, even if their group is spelled in two ways" {
  expect read_rows("A,,a,1\n\"A\",,b,1\nA,,c,1\n") == " 3.00 (A 3.00 (a 1.00, b 1.00, c 1.00))"
}

test "equal awards are drawn in the order of their rows, and before an equal group" with scenarios {
  with_tool(() => {
    input = "Faculty,Award,Amount\nArts,Trip,200\n,Reserve,400\nArts,Trip,200\n,Prize,400\n"
    expect draw_wide("", input).0 == [
      "0,,total,,1200.00,4,0,0,600,200,",
      "1,0,award,Reserve,400.00,1,0,0,200,200,name and amount",
      "2,0,award,Prize,400.00,1,200,0,200,200,name and amount",
      "3,0,group,Arts,400.00,2,400,0,200,200,name and amount",
      "4,3,award,Arts / Trip,200.00,1,400,0,200,100,name and amount",
      "5,3,award,Arts / Trip,200.00,1,400,100,200,100,name and amount",
    ]
  })
}
