import random
import server/scenarios
import ./choices { Choices }
import ./command { draw, draw_wide, expect_refused, with_tool }
import ./samples { read_budget, tree_text }
import ./spellings { any_spelling }

test "columns are chosen by their headings, and the others may hold anything" with scenarios {
  with_tool(() => {
    export = "Project\u{a0} title,Notes,Notes,,Funder,2026/27\n"
      + "A,\"x, y\",,1,Trust,500\nB,,TBC,,Trust,400\nC,-5,,,,300\n"
    (rows, log) = draw_wide("--amount 2026/27 --name 'Project title' --group Funder", export)
    expect log == ""
      and rows == [
        "0,,total,,1200.00,3,0,0,600,200,",
        "1,0,group,Trust,900.00,2,0,0,450,200,name and amount",
        "2,1,award,Trust / A,500.00,1,0,0,250,200,name and amount",
        "3,1,award,Trust / B,400.00,1,250,0,200,200,name and amount",
        "4,0,award,C,300.00,1,450,0,150,200,name and amount",
      ]
  })
}

// A batch would take the last two columns, which here hold a name and an amount too.
test "the chosen columns are read in the order that they're given, however the export is cut" {
  export = "Title,Unit,Value,School,Ref,2027\n" + "a,Music,2,Arts,R1,70.00\n".repeat(100)
  whole = read_budget(export, each(1, 50, 1500, 10_000), Choices {
    columns: ["School", "Unit", "Title", "Value"],
  })

  awards = List.filled(100, "a 2.00").join(", ")
  expect tree_text(whole) == " 200.00 (Arts 200.00 (Music 200.00 ({awards})))"
}

test "with no --group there are no groups" with scenarios {
  with_tool(() => {
    expect draw("in.csv --name Award --amount Amount")
      == draw("", input: "Award,Amount\nOpera,100\nLaser,200\nLens,100\n")
  })
}

test "choosing any column takes both a name and an amount" with scenarios {
  with_tool(() => {
    name_or_amount = each("--name Award", "--amount Amount", "")
    group = if name_or_amount == "" or each(false, true) { "--group Faculty" } else { "" }
    outcome = draw("in.csv {name_or_amount} {group}")
    expect outcome.exit_code == 2 and outcome.stderr.contains("both --name and --amount")
  })
}

test "a heading has to name one column, which is only chosen once" with scenarios {
  with_tool(() => {
    expect_refused(
      "--name Title --amount Value",
      "Title,Value,Value\nA,500,400\n",
      2,
      "the heading \"Value\" matches more than one column",
    )
    for (options, complaint) in [
      ("--name title --amount Value", "\"title\" matches no column"),
      ("--name Title --amount Value --group Notes", "\"Notes\" matches more than one column"),
      ("--name '' --amount Value", "\"\" is blank"),
      ("--name Title --amount Value --group ' '", "\" \" is blank"),
      ("--name Value --amount Value", "\"Value\" is chosen twice"),
      ("--name Title --amount Value --group 'Title '", "\"Title\" is chosen twice"),
      ("--name Title --amount Value --group Ref --group Ref", "\"Ref\" is chosen twice"),
    ] {
      export = "Ref,Title,Value,,Notes, Notes\nR1,A,500,,,\n"
      expect_refused(options, export, 2, "the heading {complaint}")
    }
  })
}

test "a heading matches however it's spelled, on either side" (seed: u32) {
  var rng = random.new(seed)
  export = "{any_spelling(edit rng, "Coût d'achat")},coût d'achat,Title\n2,3,a\n"
  heading = any_spelling(edit rng, "Coût d'achat").trim_chars("\"")
  whole = read_budget(export, choices: Choices { columns: ["Title", heading] })
  expect tree_text(whole) == " 2.00 (a 2.00)"
}

test "a row isn't empty just because its chosen cells are" with scenarios {
  with_tool(() => {
    expect_refused(
      "--name Title --amount Value",
      "Ref,Title,Value\nR1,A,500\nR2,,\n",
      1,
      "line 3: expected an amount such as 1200 or 1200.50",
    )
  })
}
