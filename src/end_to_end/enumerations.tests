// Answers that end with an enumeration, and the headings that they get.
import server/scenarios { CommandResult, run_command, write_file }
import /src/main { expect_printed, refused, refused_answer, skipped, with_tool }

test "an answer with an enumeration is reported under it" with scenarios {
  expect_printed("pant tie on way drawer", "", "'patient (7)' reward 'no way (2,3)'", [
    "PATIENT (7)",
    "  PA(TIE)NT  PANT around TIE",
    "REWARD",
    "  REWARD  DRAWER reversed",
    "NOWAY (2,3)",
    "  NO+WAY  ON reversed + WAY",
  ])
}

test "an enumeration loses its spaces, and only its total has to match the grid's letters"
    with scenarios {
  expect_printed(
    "on way well to do car sea",
    "",
    "",
    [
      "NOWAY (2,3)",
      "  NO+WAY  ON reversed + WAY",
      "WELLTODO (4-2-2)",
      "  WELL+TO+DO   WELL + TO + DO",
      "  WELL+T(OD)O  WELL + (TO around DO reversed)",
      "CAESAR (6)",
      "  C(AES)AR  CAR around SEA reversed",
      "ICECREAMCONE (3,5-4)",
      "  no constructions",
    ],
    input: "noway(2,3)\nWell-to-do ( 4 - 2-2 )  \nCæsar (6)\nice cream-cone (3, 5-4)\n",
  )
}

test "enumerations are shown for long answers, and with --shorten" with scenarios {
  expect_printed(
    "snow on where here the middle of in meant state",
    "",
    "--shorten -n 2 'in the middle of nowhere (2,3,6,2,7)' 'statement (9)' 'statements (10)'",
    [
      "INTHEMIDDLEOFNOWHERE (2,3,6,2,7)",
      "  IN+THE+MIDDLE+OF+NO+WHERE  IN + THE + MIDDLE + OF + ON reversed + WHERE",
      "  IN+THE+MIDDLE+OF+NOW+HERE  IN + THE + MIDDLE + OF + SNOW headless + HERE",
      "STATEMENT (9)",
      "  STATE+MENT  STATE + MEANT heartless",
      "STATEMENTS (10)",
      "  no constructions",
    ],
  )
}

test "the same letters get each of their headings once, over one report" with scenarios {
  expect_printed(
    "on way",
    "",
    "'no way (2,3)' way noway 'noway (5)' 'NO WAY ( 2, 3 )' 'way (3)' 'no-way (2-3)' noway",
    [
      "NOWAY (2,3)",
      "NOWAY",
      "NOWAY (5)",
      "NOWAY (2-3)",
      "  NO+WAY  ON reversed + WAY",
      "WAY",
      "WAY (3)",
      "  no constructions",
    ],
  )
}

test "an enumeration with the wrong total is refused with both counts, even in a repeat"
    with scenarios {
  (answer, counts) = each(
    ("patient (8)", "7 letters, but its enumeration adds up to 8"),
    (" Cæsar ( 2, 3 ) ", "6 letters, but its enumeration adds up to 5"),
    ("no way (2,4)", "5 letters, but its enumeration adds up to 6"),
    ("a (18446744073709551617)", "1 letter, but its enumeration adds up to 18446744073709551617"),
  )
  with_tool(() => {
    expected = refused("the answer \"{answer}\" has {counts}")
    expect run_command("-w words", input: "no way (2,3)\n{answer}\r\n") == expected
    expect run_command("-w words 'no way (2,3)' '{answer}'") == expected
    expect run_command("-w bad '{answer}'") == run_command("-w bad patient")
  })
}

test "brackets that aren't an enumeration at the answer's end are refused" with scenarios {
  answer = each("patient (7,)", "patient (0,7)", "no (2) way (3)", "patient ((7)", "(7)", "- (1)")
  with_tool(() => {
    expect run_command("-w words '{answer}'") == refused_answer(answer)
  })
}

test "a pasted enumeration may have no-break and thin spaces" with scenarios {
  expect_printed(
    "pant tie on way",
    "",
    "",
    ["PATIENT (7)", "  PA(TIE)NT  PANT around TIE", "NOWAY (2,3)", "  NO+WAY  ON reversed + WAY"],
    input: "patient (7)\u{a0}\nno way (2,\u{a0}3)\nno way\u{202f}(\u{2009}2\u{202f},3\u{a0})\u{2009}\n",
  )
}

test "no kind of space joins two numbers" with scenarios {
  answer = each("well-intended (1 2)", "well-intended (1\u{a0}2)", "well-intended (1\u{202f}2)")
  with_tool(() => {
    expect run_command("-w words '{answer}'") == refused_answer(answer)
  })
}

test "a tab is only ignored at either end of the whole answer" with scenarios {
  with_tool(() => {
    expect run_command("-w words", input: "\tpatient (7)\t\n")
      == run_command("-w words 'patient (7)'")
    expect run_command("-w words", input: "patient\t(7)\n").exit_code == 2
  })
}

test "an entry in a list takes no enumeration" with scenarios {
  with_tool(() => {
    write_file("listed", "pant\ntie (3)\n")
    write_file("senses", "T=time\nIE=that is\n")
    expect run_command("-w listed -a senses 'patient (7)'") == CommandResult {
      stdout: "PATIENT (7)\n  PA(T+IE)NT  PANT around (T [time] + IE [that is])\n",
      stderr: skipped("listed", "1 entry", first_line: 2),
    }
  })
}

test "the help shows an enumeration" with scenarios {
  with_tool(() => { expect run_command("--help").stdout.contains("no way (2,3)") })
}
