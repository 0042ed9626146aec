import random
import server/scenarios
import ./choices { Choices }
import ./command { draw_wide, expect_refused, finance_columns, finance_export, with_tool }
import ./samples { read_budget, read_filtered, status }
import ./sheet { Refusal }
import ./spellings { any_spelling }

// Which rows are kept

test "an export is drawn without its rejected bids and its totals" with scenarios {
  with_tool(() => {
    only = "--only Faculty=Science --only 'Faculty=Law School'"
    skip = "--skip Status=Rejected --skip Status= --skip Status=Withdrawn"
    (rows, log) = draw_wide("{finance_columns} {only} {skip}", finance_export)
    expect log == "kept 3 of 6 rows\n--skip Status=Withdrawn matches no row\n"
      and rows == [
        "0,,total,,3600.00,3,0,0,600,200,",
        "1,0,group,Science,2700.00,2,0,0,450,200,name and amount",
        "2,1,group,Science / Physics,2700.00,2,0,0,450,200,name and amount",
        "3,2,award,Science / Physics / Sensors,1500.00,1,0,0,250,200,name and amount",
        "4,2,award,Science / Physics / Lasers,1200.00,1,250,0,200,200,name and amount",
        "5,0,group,Law School,900.00,1,450,0,150,200,name and amount",
        "6,5,award,Law School / Courts,900.00,1,450,0,150,200,name and amount",
      ]
  })
}

test "a row has to match in every column, by a cell's whole text" with scenarios {
  with_tool(() => {
    options =
      "--only Faculty=Science --only Department=Chemistry --skip Award=Total --skip Award=E=mc2"
    export = "Faculty,Department,Award,Amount\nScience,Chemistry,Total synthesis,900\n"
      + "Science,Physics,B,400\nArts,Chemistry,C,-1\nScience,Chemistry,D,300\n"
      + "Science,Chemistry,E=mc2,50\nScience,Chemistry,Total,1250\n"
    (rows, log) = draw_wide(options, export)
    expect log == "kept 2 of 6 rows\n"
      and rows == [
        "0,,total,,1200.00,2,0,0,600,200,",
        "1,0,group,Science,1200.00,2,0,0,600,200,name and amount",
        "2,1,group,Science / Chemistry,1200.00,2,0,0,600,200,name and amount",
        "3,2,award,Science / Chemistry / Total synthesis,900.00,1,0,0,450,200,name and amount",
        "4,2,award,Science / Chemistry / D,300.00,1,450,0,150,200,name and amount",
      ]
  })
}

test "a value matches a cell however either is spelled" (seed: u32) {
  var rng = random.new(seed)
  (name, is_blank) = if seed % 4 == 0 { ("", true) } else { ("Déjà 'vu'", false) }
  rows = "{any_spelling(edit rng, name)},a,1\ndéjà 'vu',b,2\n"
  values = [status(any_spelling(edit rng, name).trim_chars("\""))]
  expect read_filtered(rows, only: values)
    == if is_blank { " 1.00 (a 1.00)" } else { " 1.00 (Déjà 'vu' 1.00 (a 1.00))" }
  expect read_filtered(rows, skip: values) == " 2.00 (déjà 'vu' 2.00 (b 2.00))"
}

test "a --skip outranks an --only, and keeping no money is refused" {
  expect read_filtered("Old,a,1\nNew,b,2\n", [status("Old")], [status("Old")])
    == "the budget has no money to draw"
}

test "a row that's left out is only checked for being CSV of the right width" {
  skip = [status("Old")]
  unchecked = "Old,,1\nOld,a,-1\nOld,a,250.000\nOld,a,$5\nOld,a,92233720368547758.07\n"
  expect read_filtered("{unchecked},b,2\n", skip: skip) == " 2.00 (b 2.00)"
  expect read_filtered("Old,a,1\n,b,2\n", skip: skip) == " 2.00 (b 2.00)"
  expect read_filtered("Old,a\n,b,2\n", skip: skip)
    == "line 2: the row doesn't have as many cells as the header"
  expect read_filtered(",b,2\nOld,\"a,1\n", skip: skip) == "a quote isn't closed, on line 3"
  expect read_filtered(concat([",b,2\nOld,", [u8(0xe9)], ",1\n"]), skip: skip)
    == "the budget isn't UTF-8"
}

test "a condition needs an equals sign, and the heading of one column" with scenarios {
  with_tool(() => {
    (option, export) = (each("--only", "--skip"), "Unit,Unit,,Award,Amount\nA,B,,Opera,1\n")
    for text in ["Award", "=A"] {
      expect_refused("{option} {text}", export, 2, "{option} takes NAME=VALUE (see --help)")
    }

    expect_refused("{option} ' =A'", export, 2, "the heading \" \" is blank")
    expect_refused("{option} unit=A", export, 2, "the heading \"unit\" matches no column")
    expect_refused(
      "{option} Unit=A",
      export,
      2,
      "the heading \"Unit\" matches more than one column",
    )
  })
}

// An --only value that matches no row

test "a run is refused if any --only value matches no row" with scenarios {
  with_tool(() => {
    options = "{finance_columns} --only 'Faculty=Law School' --only Faculty=Sceince"
    expect_refused(options, finance_export, 1, "no row matches --only \"Faculty=Sceince\"")
  })
}

test "an --only value may match only rows that are left out" {
  (opera, mime) =
    (Condition { heading: "Award", value: "Opera" }, Condition { heading: "Award", value: "Mime" })
  rows = "New,Opera,1\nOld,Mime,2\n"
  expected = " 1.00 (New 1.00 (Opera 1.00))"
  expect read_filtered(rows, [status("New"), opera, mime]) == expected
  expect read_filtered(rows, [opera, status("New"), status("Old")]) == expected
  expect read_filtered(rows, [opera, mime, opera], [status("Old")]) == expected
}

test "neither the header, an empty row nor another column matches an --only value" {
  only = ["New", "Status", "", "Opera", "new"].map(value => status(value))
  expect read_filtered("New,Opera,1\n,,\n", only)
    == `no row matches --only "Status=Status" or "Status=" or "Status=Opera" or "Status=new"`
}

test "an --only value that's repeated is listed once, as it was last spelled" {
  only = ["Nwe", "Odl", " Nwe"].map(value => status(value))
  expect read_filtered("New,Opera,1\n", only)
    == `no row matches --only "Status= Nwe" or "Status=Odl"`
}

test "a value that matches nothing is reported after a row's mistake, and before a lack of money" {
  only = [status("New"), status("Nwe")]
  expect read_filtered("New,a,-1\n", only) == "line 2: a negative amount has no area to draw"
  expect read_filtered("New,a,0\n", only) == `no row matches --only "Status=Nwe"`
  expect read_budget("", choices: Choices { only }) fails Refusal(refusal)
    and refusal == :unmatched(only)
}
