// What the command lists for an answer.
import server/scenarios { run_command }
import /src/main { printed, with_tool }

test "each answer is followed by its constructions" with scenarios {
  with_tool(() => {
    expect run_command("-w words -a short patient abroad road") == printed([
      "PATIENT",
      "  PA(TIE)NT   PANT around TIE",
      "  PA(TI+E)NT  PANT around (IT reversed + E [east, energy])",
      "ABROAD",
      "  AB+ROAD  AB [sailor] + ROAD",
      "ROAD",
      "  no constructions",
    ])
    expect run_command("-w words -a short -n 1 patient")
      == printed(["PATIENT", "  PA(TIE)NT  PANT around TIE"])
  })
}

test "--max-pieces leaves out longer constructions" with scenarios {
  with_tool(() => {
    expect run_command("-w words -a short --max-pieces 2 patient")
      == printed(["PATIENT", "  PA(TIE)NT  PANT around TIE"])
    expect run_command("-w words -p 1 patient") == printed(["PATIENT", "  no constructions"])
    expect run_command("-w words -p 0 patient").exit_code == 2
  })
}
