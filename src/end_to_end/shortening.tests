// What --shorten adds.
import server/scenarios { run_command }
import /src/main { expect_printed, with_tool }

test "with --shorten, a word may lose its first, last or middle letter" with scenarios {
  expect_printed(
    "crank rank state meant plant ward",
    "ET=alien RE=about",
    "--shorten rank statement planet reward",
    [
      "RANK",
      "  RANK  CRANK headless",
      "STATEMENT",
      "  STATE+MENT  STATE + MEANT heartless",
      "PLANET",
      "  PLAN+ET  PLANT endless + ET [alien]",
      "REWARD",
      "  RE+WARD  RE [about] + WARD",
    ],
  )
}

test "without --shorten, no word loses a letter" with scenarios {
  expect_printed(
    "crank rank state meant plant ward",
    "ET=alien RE=about",
    "rank statement planet reward",
    [
      "RANK",
      "  no constructions",
      "STATEMENT",
      "  no constructions",
      "PLANET",
      "  no constructions",
      "REWARD",
      "  RE+WARD  RE [about] + WARD",
    ],
  )
}

test "a shortened word may be reversed, opened or put inside another" with scenarios {
  expect_printed(
    "trace want me pant tier",
    "P=quiet E=east L=left",
    "-s -p 3",
    [
      "CARPET",
      "  CAR(P+E)T  TRACE endless reversed around (P [quiet] + E [east])",
      "LAMENT",
      "  L+A(ME)NT  L [left] + (WANT headless around ME)",
      "PATIENT",
      "  PA(TIE)NT  PANT around TIER endless",
    ],
    input: "carpet\nlament\npatient\n",
  )
}

test "the one shortened piece is the one that helps most" with scenarios {
  expect_printed("cart;90 ego;80", "G=good;10 O=love;10", "--shorten -n 1 cargo", [
    "CARGO",
    "  CAR+G+O  CART endless + G [good] + O [love]",
  ])
}

test "only the best shortened piece is offered for the same letters" with scenarios {
  expect_printed("date;40 seta;70 late;70 gate;70 rot too", "N=north", "--shorten rotate ton", [
    "ROTATE",
    "  ROT+ATE  ROT + LATE headless",
    "TON",
    "  TO+N  TOO endless + N [north]",
  ])
}

test "a shortened piece has to score higher than the whole ones" with scenarios {
  expect_printed(
    "plan;60 plant;60 pat;30 path;80 trap;60 party;60 ram",
    "ET=alien IO=moon",
    "--shorten planet patio rampart",
    [
      "PLANET",
      "  PLAN+ET  PLAN + ET [alien]",
      "PATIO",
      "  PAT+IO  PATH endless + IO [moon]",
      "  PAT+IO  PAT + IO [moon]",
      "RAMPART",
      "  RAM+PART  RAM + TRAP reversed",
    ],
  )
}

test "the answer, a last S, a two-letter word and a mere abbreviation aren't shortened"
    with scenarios {
  expect_printed(
    "planet planets plane to bar",
    "T=time RAF=airmen BAR=pub K=king X=ten",
    "--shorten planet rat ox ark",
    [
      "PLANET",
      "  PLANE+T  PLANE + T [time]",
      "RAT",
      "  RA+T  BAR [pub] headless reversed + T [time]",
      "OX",
      "  no constructions",
      "ARK",
      "  AR+K  BAR [pub] headless + K [king]",
    ],
  )
}

test "a tie goes to whole pieces, in answers of any length" with scenarios {
  expect_printed(
    "snow on where here there the middle of in",
    "W=west",
    "--shorten -n 3 nowhere 'in the middle of nowhere'",
    [
      "NOWHERE",
      "  NO+WHERE   ON reversed + WHERE",
      "  NOW+HERE   SNOW headless + HERE",
      "  NO+W+HERE  ON reversed + W [west] + HERE",
      "INTHEMIDDLEOFNOWHERE",
      "  IN+THE+MIDDLE+OF+NO+WHERE   IN + THE + MIDDLE + OF + ON reversed + WHERE",
      "  IN+THE+MIDDLE+OF+NOW+HERE   IN + THE + MIDDLE + OF + SNOW headless + HERE",
      "  IN+THE+MIDDLE+OF+NO+W+HERE  IN + THE + MIDDLE + OF + ON reversed + W [west] + HERE",
    ],
  )
}

test "--shorten takes no value" with scenarios {
  with_tool(() => {
    expect run_command("-w words --shorten=1 patient").exit_code == 2
  })
}

test "in an exact tie, the earlier cut wins, and then a whole first piece" with scenarios {
  expect_printed("tin;40 tint;60", "", "-s -p 2 tintin", [
    "TINTIN",
    "  T(INT)IN  TIN around TINT headless",
    "  TIN+TIN   TIN + TINT endless",
    "  TIN+TIN   TINT endless + TIN",
    "  TINT+IN   TINT + TIN headless",
    "  TIN+TIN   TIN + TIN",
  ])
}
