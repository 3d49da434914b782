// These tests run the real main on a simulated machine.
import server/scenarios { CommandResult, run_command, start_command, write_file }

pub fn with_files(files: [(Str, [u8])], scene: fn()) {
  scenarios.run(main, autostart: false, files: files, scene)
}

pub fn with_tool(scene: fn()) {
  with_files(
    [
      ("words", "\u{feff}pant\r\ntie;60\r\n\r\n# more\r\npatient\r\nit\r\nroad"),
      ("short", "AB=sailor\nE=east\nE=energy;70\n"),
      ("odd", "TIE\nR2D2\nab\n4x4\n"),
      ("bad", "cat\n\ndog;101\n"),
    ],
    scene,
  )
}

fn printed(lines: [Str]) -> CommandResult { CommandResult { stdout: lines.join("\n") + "\n" } }

pub fn refused(message: Str) -> CommandResult {
  CommandResult { exit_code: 2, stderr: "wordplay: {message}\n" }
}

test "each answer is followed by its constructions" with scenarios {
  with_tool(() => {
    expect run_command("-w words -a short patient abroad road") == printed([
      "PATIENT",
      "  PA(TIE)NT   PANT around TIE",
      "  PA(TI+E)NT  PANT around (IT reversed + E [east, energy])",
      "ABROAD",
      "  AB+ROAD  AB [sailor] + ROAD",
      "ROAD",
      "  no constructions",
    ])
    expect run_command("-w words -a short -n 1 patient")
      == printed(["PATIENT", "  PA(TIE)NT  PANT around TIE"])
  })
}

test "--max-pieces leaves out longer constructions" with scenarios {
  with_tool(() => {
    expect run_command("-w words -a short --max-pieces 2 patient")
      == printed(["PATIENT", "  PA(TIE)NT  PANT around TIE"])
    expect run_command("-w words -p 1 patient") == printed(["PATIENT", "  no constructions"])
    expect run_command("-w words -p 0 patient").exit_code == 2
  })
}

// Spaces separate the lines of each list.
fn expect_printed(words: Str, abbreviations: Str, arguments: Str, lines: [Str], input: Str = "") {
  with_tool(() => {
    write_file("listed", words.replace(" ", "\n"))
    write_file("senses", abbreviations.replace(" ", "\n"))
    expect run_command("-w listed -a senses {arguments}", input: input) == printed(lines)
  })
}

test "with --shorten, a word may lose its first, last or middle letter" with scenarios {
  expect_printed(
    "crank rank state meant plant ward",
    "ET=alien RE=about",
    "--shorten rank statement planet reward",
    [
      "RANK",
      "  RANK  CRANK headless",
      "STATEMENT",
      "  STATE+MENT  STATE + MEANT heartless",
      "PLANET",
      "  PLAN+ET  PLANT endless + ET [alien]",
      "REWARD",
      "  RE+WARD  RE [about] + WARD",
    ],
  )
}

test "without --shorten, none does" with scenarios {
  expect_printed(
    "crank rank state meant plant ward",
    "ET=alien RE=about",
    "rank statement planet reward",
    [
      "RANK",
      "  no constructions",
      "STATEMENT",
      "  no constructions",
      "PLANET",
      "  no constructions",
      "REWARD",
      "  RE+WARD  RE [about] + WARD",
    ],
  )
}

test "a shortened word may be reversed, opened or put inside another" with scenarios {
  expect_printed(
    "trace want me pant tier",
    "P=quiet E=east L=left",
    "-s -p 3",
    [
      "CARPET",
      "  CAR(P+E)T  TRACE endless reversed around (P [quiet] + E [east])",
      "LAMENT",
      "  L+A(ME)NT  L [left] + (WANT headless around ME)",
      "PATIENT",
      "  PA(TIE)NT  PANT around TIER endless",
    ],
    input: "carpet\nlament\npatient\n",
  )
}

test "the one shortened piece is the one that helps most" with scenarios {
  expect_printed("cart;90 ego;80", "G=good;10 O=love;10", "--shorten -n 1 cargo", [
    "CARGO",
    "  CAR+G+O  CART endless + G [good] + O [love]",
  ])
}

test "some letters have only one shortened piece" with scenarios {
  expect_printed("date;40 seta;70 late;70 gate;70 rot too", "N=north", "--shorten rotate ton", [
    "ROTATE",
    "  ROT+ATE  ROT + LATE headless",
    "TON",
    "  TO+N  TOO endless + N [north]",
  ])
}

test "a shortened piece has to score higher than the whole ones" with scenarios {
  expect_printed(
    "plan;60 plant;60 pat;30 path;80 trap;60 party;60 ram",
    "ET=alien IO=moon",
    "--shorten planet patio rampart",
    [
      "PLANET",
      "  PLAN+ET  PLAN + ET [alien]",
      "PATIO",
      "  PAT+IO  PATH endless + IO [moon]",
      "  PAT+IO  PAT + IO [moon]",
      "RAMPART",
      "  RAM+PART  RAM + TRAP reversed",
    ],
  )
}

test "the answer, a last S, a two-letter word and a mere abbreviation aren't shortened"
    with scenarios {
  expect_printed(
    "planet planets plane to bar",
    "T=time RAF=airmen BAR=pub K=king X=ten",
    "--shorten planet rat ox ark",
    [
      "PLANET",
      "  PLANE+T  PLANE + T [time]",
      "RAT",
      "  RA+T  BAR [pub] headless reversed + T [time]",
      "OX",
      "  no constructions",
      "ARK",
      "  AR+K  BAR [pub] headless + K [king]",
    ],
  )
}

test "a tie goes to whole pieces, in answers of any length" with scenarios {
  expect_printed(
    "snow on where here there the middle of in",
    "W=west",
    "--shorten -n 3 nowhere 'in the middle of nowhere'",
    [
      "NOWHERE",
      "  NO+WHERE   ON reversed + WHERE",
      "  NOW+HERE   SNOW headless + HERE",
      "  NO+W+HERE  ON reversed + W [west] + HERE",
      "INTHEMIDDLEOFNOWHERE",
      "  IN+THE+MIDDLE+OF+NO+WHERE   IN + THE + MIDDLE + OF + ON reversed + WHERE",
      "  IN+THE+MIDDLE+OF+NOW+HERE   IN + THE + MIDDLE + OF + SNOW headless + HERE",
      "  IN+THE+MIDDLE+OF+NO+W+HERE  IN + THE + MIDDLE + OF + ON reversed + W [west] + HERE",
    ],
  )
}

test "--shorten takes no value" with scenarios {
  with_tool(() => {
    expect run_command("-w words --shorten=1 patient").exit_code == 2
  })
}

test "an answer with an enumeration is reported under it" with scenarios {
  expect_printed("pant tie on way drawer", "", "'patient (7)' reward 'no way (2,3)'", [
    "PATIENT (7)",
    "  PA(TIE)NT  PANT around TIE",
    "REWARD",
    "  REWARD  DRAWER reversed",
    "NOWAY (2,3)",
    "  NO+WAY  ON reversed + WAY",
  ])
}

test "an enumeration loses its spaces, and only its total has to match the grid's letters"
    with scenarios {
  expect_printed(
    "on way well to do car sea",
    "",
    "",
    [
      "NOWAY (2,3)",
      "  NO+WAY  ON reversed + WAY",
      "WELLTODO (4-2-2)",
      "  WELL+TO+DO   WELL + TO + DO",
      "  WELL+T(OD)O  WELL + (TO around DO reversed)",
      "CAESAR (6)",
      "  C(AES)AR  CAR around SEA reversed",
      "ICECREAMCONE (3,5-4)",
      "  no constructions",
    ],
    input: "noway(2,3)\nWell-to-do ( 4 - 2-2 )  \nCæsar (6)\nice cream-cone (3, 5-4)\n",
  )
}

test "enumerations are shown for long answers, and with --shorten" with scenarios {
  expect_printed(
    "snow on where here the middle of in meant state",
    "",
    "--shorten -n 2 'in the middle of nowhere (2,3,6,2,7)' 'statement (9)' 'statements (10)'",
    [
      "INTHEMIDDLEOFNOWHERE (2,3,6,2,7)",
      "  IN+THE+MIDDLE+OF+NO+WHERE  IN + THE + MIDDLE + OF + ON reversed + WHERE",
      "  IN+THE+MIDDLE+OF+NOW+HERE  IN + THE + MIDDLE + OF + SNOW headless + HERE",
      "STATEMENT (9)",
      "  STATE+MENT  STATE + MEANT heartless",
      "STATEMENTS (10)",
      "  no constructions",
    ],
  )
}

test "the same letters get each of their headings once, over one report" with scenarios {
  expect_printed(
    "on way",
    "",
    "'no way (2,3)' way noway 'noway (5)' 'NO WAY ( 2, 3 )' 'way (3)' 'no-way (2-3)' noway",
    [
      "NOWAY (2,3)",
      "NOWAY",
      "NOWAY (5)",
      "NOWAY (2-3)",
      "  NO+WAY  ON reversed + WAY",
      "WAY",
      "WAY (3)",
      "  no constructions",
    ],
  )
}

test "a miscount is refused with both counts, even in a repeat" with scenarios {
  (answer, counts) = each(
    ("patient (8)", "7 letters, but its enumeration adds up to 8"),
    (" Cæsar ( 2, 3 ) ", "6 letters, but its enumeration adds up to 5"),
    ("no way (2,4)", "5 letters, but its enumeration adds up to 6"),
    ("a (18446744073709551617)", "1 letter, but its enumeration adds up to 18446744073709551617"),
  )
  with_tool(() => {
    expected = refused("the answer \"{answer}\" has {counts}")
    expect run_command("-w words", input: "no way (2,3)\n{answer}\r\n") == expected
    expect run_command("-w words 'no way (2,3)' '{answer}'") == expected
    expect run_command("-w bad '{answer}'") == run_command("-w bad patient")
  })
}

test "any other use of brackets is refused" with scenarios {
  answer = each("patient (7,)", "patient (0,7)", "no (2) way (3)", "patient ((7)", "(7)", "- (1)")
  with_tool(() => {
    expect run_command("-w words '{answer}'")
      == refused("the answer \"{answer}\" isn't written with A to Z")
  })
}

test "a pasted enumeration may have no-break and thin spaces" with scenarios {
  expect_printed(
    "pant tie on way",
    "",
    "",
    ["PATIENT (7)", "  PA(TIE)NT  PANT around TIE", "NOWAY (2,3)", "  NO+WAY  ON reversed + WAY"],
    input: "patient (7)\u{a0}\nno way (2,\u{a0}3)\nno way\u{202f}(\u{2009}2\u{202f},3\u{a0})\u{2009}\n",
  )
}

test "no kind of space joins two numbers" with scenarios {
  answer = each("well-intended (1 2)", "well-intended (1\u{a0}2)", "well-intended (1\u{202f}2)")
  with_tool(() => {
    expect run_command("-w words '{answer}'")
      == refused("the answer \"{answer}\" isn't written with A to Z")
  })
}

test "a tab is only ignored at either end of the whole answer" with scenarios {
  with_tool(() => {
    expect run_command("-w words", input: "\tpatient (7)\t\n")
      == run_command("-w words 'patient (7)'")
    expect run_command("-w words", input: "patient\t(7)\n").exit_code == 2
  })
}

test "an entry in a list takes no enumeration" with scenarios {
  with_tool(() => {
    write_file("listed", "pant\ntie (3)\n")
    write_file("senses", "T=time\nIE=that is\n")
    expect run_command("-w listed -a senses 'patient (7)'") == CommandResult {
      stdout: "PATIENT (7)\n  PA(T+IE)NT  PANT around (T [time] + IE [that is])\n",
      stderr: "wordplay: listed: skipped 1 entry not written with A to Z, starting at line 2\n",
    }
  })
}

test "the help shows an enumeration" with scenarios {
  with_tool(() => { expect run_command("--help").stdout.contains("no way (2,3)") })
}

test "answers can come from standard input, and repeats add nothing" with scenarios {
  with_tool(() => {
    expect run_command("-w words -w words", input: "# across\nPatient\r\n\npa-tient")
      == printed(["PATIENT", "  PA(TIE)NT  PANT around TIE"])
    expect run_command("-w words", input: "\u{feff}patient\n") == run_command("-w words patient")
    expect run_command("-w words", input: "") == CommandResult {}
  })
}

test "a carriage return by itself doesn't end a line" with scenarios {
  with_tool(() => {
    write_file("returns", "# old\rtie\npant\ntie\rit\n")
    expect run_command("-w returns patient") == CommandResult {
      stdout: "PATIENT\n  no constructions\n",
      stderr: "wordplay: returns: skipped 2 entries not written with A to Z, starting at line 1\n",
    }

    expect run_command("-w words", input: "# across\rpatient\n")
      == refused("the answer \"# across\\x0dpatient\" isn't written with A to Z")
  })
}

test "an old Mac file that begins with a comment isn't taken for an empty one" with scenarios {
  with_tool(() => {
    write_file("mac", "# mine\rpant\rtie\r")
    expect run_command("-w mac patient") == CommandResult {
      stdout: "PATIENT\n  no constructions\n",
      stderr: "wordplay: mac: skipped 1 entry not written with A to Z, starting at line 1\n",
    }

    expect run_command("-w words", input: "# grid\rpatient\rpant\r")
      == refused("the answer \"# grid\\x0dpatient\\x0dpant\\x0d\" isn't written with A to Z")
  })
}

test "entries that a grid can't hold are skipped, with a warning" with scenarios {
  with_tool(() => {
    expect run_command("-w words -w odd abroad") == CommandResult {
      stdout: "ABROAD\n  AB+ROAD  AB + ROAD\n",
      stderr: "wordplay: odd: skipped 2 entries not written with A to Z, starting at line 2\n",
    }
  })
}

test "an entry with a symbol is skipped, but ligatures and the like are spelled out"
    with scenarios {
  with_tool(() => {
    write_file("listed", "velcro™\n№\nⒶ\ns\nﬁn\nＨｅｎｒｙ\nⅧ\nit´s\n")
    expect run_command("-w listed velcrotms nos as fins 'Henry Ⅷ (5,4)' sits") == CommandResult {
      ..printed([
        "VELCROTMS",
        "  no constructions",
        "NOS",
        "  no constructions",
        "AS",
        "  no constructions",
        "FINS",
        "  FIN+S  FIN + S",
        "HENRYVIII (5,4)",
        "  HENRY+VIII  HENRY + VIII",
        "SITS",
        "  S+ITS  S + ITS",
      ]),
      stderr: "wordplay: listed: skipped 3 entries not written with A to Z, starting at line 1\n",
    }
  })
}

test "an answer with a symbol is refused" with scenarios {
  answer = each("Velcro™ (8)", "Velcro™ (6)", "Velcro™", "Velcro®")
  with_tool(() => {
    write_file("listed", "velcro\ntm\n")
    expect run_command("-w listed '{answer}'")
      == refused("the answer \"{answer}\" isn't written with A to Z")
  })
}

test "alternatives on one line of abbreviations are refused" with scenarios {
  with_tool(() => {
    write_file("listed", "to\n")
    write_file("senses", "E=east\nN, S=pole\n")
    expect run_command("-w listed -a senses tons toe")
      == refused("senses:2: there's a comma before the =, so give each abbreviation its own line")
  })
}

test "a comma may be in a meaning, a word, an answer or a comment" with scenarios {
  with_tool(() => {
    write_file("listed", "# mine\r\nto\r\noh, no\r\n")
    write_file("senses", "# N, S=pole\r\nN=north, pole\r\nS=pole\r\n")
    input = "# grid\r\r\n#MeToo (2,3)\r\nton\r\noh, nos\r\n"
    expect run_command("-w listed -a senses", input: input)
      == printed(["TON", "  TO+N  TO + N [north, pole]", "OHNOS", "  OHNO+S  OHNO + S [pole]"])
  })
}

test "bad input is refused before anything is listed" with scenarios {
  with_tool(() => {
    expect run_command("-w missing patient") == refused("missing: no such file or folder")
    expect run_command("-w bad patient")
      == refused("bad:3: the score has to be a whole number from 0 to 100")
    expect run_command("-w bad 4x4") == run_command("-w bad patient")
    expect run_command("-w words -a words patient")
      == refused("words:1: expected an abbreviation and its meaning, such as AB=sailor")
    expect run_command("-w words patient 4x4")
      == refused("the answer \"4x4\" isn't written with A to Z")
    expect run_command("patient").exit_code == 2
    expect run_command("-w words -n 0 patient").exit_code == 2
  })
}

test "a reader that goes away ends the tool with 141" with scenarios {
  with_tool(() => {
    process = start_command("-w words patient")
    process.close_output()
    expect process.wait_for_exit(1m) == 141
  })
}

// The comments are long, so that lines fall across the parts that different cores read.
test "a large list is read as if it were one part" with scenarios {
  padding = each(131_064, 131_065, 131_066, 131_067, 300_000)
  with_tool(() => {
    lines = "ba\n#{"x".repeat(padding)}\nab\r\n4x4\nc\n#{"x".repeat(140_000)}\nR2\nbc\na"
    write_file("large", lines)
    expect run_command("-w large -n 2 abc") == CommandResult {
      stdout: "ABC\n  AB+C  AB + C\n  A+BC  A + BC\n",
      stderr: "wordplay: large: skipped 2 entries not written with A to Z, starting at line 4\n",
    }

    write_file("large", lines + "\nd;x")
    expect run_command("-w large -w missing abc")
      == refused("large:10: the score has to be a whole number from 0 to 100")
  })
}
