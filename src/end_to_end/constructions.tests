// What the command lists for an answer.
import server/scenarios { run_command, write_file }
import /src/main { expect_printed, printed, with_tool }

test "each answer is followed by its constructions" with scenarios {
  with_tool(() => {
    expect run_command("-w words -a abbreviations patient abroad road") == printed([
      "PATIENT",
      "  PA(TIE)NT   PANT around TIE",
      "  PA(TI+E)NT  PANT around (IT reversed + E [east, energy])",
      "ABROAD",
      "  AB+ROAD  AB [sailor] + ROAD",
      "ROAD",
      "  no constructions",
    ])
    expect run_command("-w words -a abbreviations -n 1 patient")
      == printed(["PATIENT", "  PA(TIE)NT  PANT around TIE"])
  })
}

test "--max-pieces leaves out longer constructions" with scenarios {
  with_tool(() => {
    expect run_command("-w words -a abbreviations --max-pieces 2 patient")
      == printed(["PATIENT", "  PA(TIE)NT  PANT around TIE"])
    expect run_command("-w words -p 1 patient") == printed(["PATIENT", "  no constructions"])
    expect run_command("-w words -p 0 patient").exit_code == 2
  })
}

test "constructions go by pieces, then score, then reversals, then place in the list"
    with scenarios {
  expect_printed("no;60 where;40 now here nowh;11 ere;90 on;60 w;100", "", "-n 5 nowhere", [
    "NOWHERE",
    "  NOWH+ERE   NOWH + ERE",
    "  NO+WHERE   NO + WHERE",
    "  NOW+HERE   NOW + HERE",
    "  NO+WHERE   ON reversed + WHERE",
    "  NO+W+HERE  NO + W + HERE",
  ])
}

test "the answer isn't its own piece, but its reversal or a repeated word may build it"
    with scenarios {
  expect_printed("stressed desserts level eve ll mur murmur", "", "stressed level murmur", [
    "STRESSED",
    "  STRESSED  DESSERTS reversed",
    "LEVEL",
    "  L(EVE)L  LL around EVE",
    "MURMUR",
    "  MUR+MUR  MUR + MUR",
  ])
}

test "a long answer and a large --top get the same order" with scenarios {
  expect_printed(
    "counter count er product;60 pro duct ive evi;70 productive;30 counterproductive",
    "",
    "-n 33 -p 3 counterproductive productive",
    [
      "COUNTERPRODUCTIVE",
      "  COUNTER+PRODUCTIVE   COUNTER + PRODUCTIVE",
      "  COUNTER+PRODUCT+IVE  COUNTER + PRODUCT + EVI reversed",
      "  COUNTER+PRODUCT+IVE  COUNTER + PRODUCT + IVE",
      "  COUNT+ER+PRODUCTIVE  COUNT + ER + PRODUCTIVE",
      "PRODUCTIVE",
      "  PRODUCT+IVE   PRODUCT + EVI reversed",
      "  PRODUCT+IVE   PRODUCT + IVE",
      "  PRO+DUCT+IVE  PRO + DUCT + EVI reversed",
      "  PRO+DUCT+IVE  PRO + DUCT + IVE",
    ],
  )
}

test "a word that fits at two cuts is shown at the first" with scenarios {
  expect_printed("bana an", "", "banana", [
    "BANANA",
    "  B(AN)ANA  BANA around AN",
    "  BA(NA)NA  BANA around AN reversed",
    "  BANA+NA   BANA + AN reversed",
  ])
}

test "entries with the same letters are one piece, across all of the lists" with scenarios {
  with_tool(() => {
    write_file("senses", "ON=leg;20\nS=south\nET=alien\nO.N.=about;70\nON=leg\n")
    write_file("common", "no;60\nset\n")
    write_file("extra", "on;10\nons;40\n")
    expect run_command("-a senses -w common -w extra onset") == printed([
      "ONSET",
      "  ON+SET   ON [leg, about] + SET",
      "  ON+SET   NO reversed + SET",
      "  ONS+ET   ONS + ET [alien]",
      "  ON+S+ET  ON [leg, about] + S [south] + ET [alien]",
      "  ON+S+ET  NO reversed + S [south] + ET [alien]",
    ])
  })
}
