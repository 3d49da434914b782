// How the lines of the lists and the answers are read.
import server/scenarios { CommandResult, run_command, write_file }
import /src/list_files { words_part_size }
import /src/main {
  comment_line, large_comment, printed, refused, refused_answer, skipped, with_tool,
}

test "answers can come from standard input, and repeats add nothing" with scenarios {
  with_tool(() => {
    expect run_command("-w words -w words", input: "# across\nPatient\r\n\npa-tient")
      == printed(["PATIENT", "  PA(TIE)NT  PANT around TIE"])
    expect run_command("-w words", input: "\u{feff}patient\n") == run_command("-w words patient")
    expect run_command("-w words", input: "") == CommandResult {}
  })
}

test "a carriage return by itself doesn't end a line" with scenarios {
  with_tool(() => {
    write_file("returns", "# old\rtie\npant\ntie\rit\n")
    expect run_command("-w returns patient") == CommandResult {
      stdout: "PATIENT\n  no constructions\n",
      stderr: skipped("returns", "2 entries", first_line: 1),
    }

    expect run_command("-w words", input: "# across\rpatient\n")
      == refused_answer("# across\\x0dpatient")
  })
}

test "an old Mac file that begins with a comment isn't taken for an empty one" with scenarios {
  with_tool(() => {
    write_file("mac", "# mine\rpant\rtie\r")
    expect run_command("-w mac patient") == CommandResult {
      stdout: "PATIENT\n  no constructions\n",
      stderr: skipped("mac", "1 entry", first_line: 1),
    }

    expect run_command("-w words", input: "# grid\rpatient\rpant\r")
      == refused_answer("# grid\\x0dpatient\\x0dpant\\x0d")
  })
}

test "entries that a grid can't hold are skipped, with a warning" with scenarios {
  with_tool(() => {
    expect run_command("-w words -w odd abroad") == CommandResult {
      stdout: "ABROAD\n  AB+ROAD  AB + ROAD\n",
      stderr: skipped("odd", "2 entries", first_line: 2),
    }
  })
}

test "an entry with a symbol is skipped, but ligatures and the like are spelled out"
    with scenarios {
  with_tool(() => {
    write_file("listed", "velcro™\n№\nⒶ\ns\nﬁn\nＨｅｎｒｙ\nⅧ\nit´s\n")
    expect run_command("-w listed velcrotms nos as fins 'Henry Ⅷ (5,4)' sits") == CommandResult {
      ..printed([
        "VELCROTMS",
        "  no constructions",
        "NOS",
        "  no constructions",
        "AS",
        "  no constructions",
        "FINS",
        "  FIN+S  FIN + S",
        "HENRYVIII (5,4)",
        "  HENRY+VIII  HENRY + VIII",
        "SITS",
        "  S+ITS  S + ITS",
      ]),
      stderr: skipped("listed", "3 entries", first_line: 1),
    }
  })
}

test "an answer with a symbol is refused" with scenarios {
  answer = each("Velcro™ (8)", "Velcro™ (6)", "Velcro™", "Velcro®")
  with_tool(() => {
    write_file("listed", "velcro\ntm\n")
    expect run_command("-w listed '{answer}'") == refused_answer(answer)
  })
}

test "alternatives on one line of abbreviations are refused" with scenarios {
  with_tool(() => {
    write_file("listed", "to\n")
    write_file("senses", "E=east\nN, S=pole\n")
    expect run_command("-w listed -a senses tons toe")
      == refused("senses:2: there's a comma before the =, so give each abbreviation its own line")
  })
}

test "a comma may be in a meaning, a word, an answer or a comment" with scenarios {
  with_tool(() => {
    write_file("listed", "# mine\r\nto\r\noh, no\r\n")
    write_file("senses", "# N, S=pole\r\nN=north, pole\r\nS=pole\r\n")
    input = "# grid\r\r\n#MeToo (2,3)\r\nton\r\noh, nos\r\n"
    expect run_command("-w listed -a senses", input: input)
      == printed(["TON", "  TO+N  TO + N [north, pole]", "OHNOS", "  OHNO+S  OHNO + S [pole]"])
  })
}

// The comments are long, so that lines fall across the parts that different cores read.
test "a large list is read as if it were one part" with scenarios {
  // The line after the comment starts just before the second part, right at it, or in the third.
  ab_start = words_part_size + each(-3, -2, -1, 0, words_part_size * 5 / 4)
  with_tool(() => {
    lines = "ba\n{comment_line(ab_start - "ba\n".size)}ab\r\n4x4\nc\n{large_comment}R2\nbc\na"
    write_file("large", lines)
    expect run_command("-w large -n 2 abc") == CommandResult {
      stdout: "ABC\n  AB+C  AB + C\n  A+BC  A + BC\n",
      stderr: skipped("large", "2 entries", first_line: 4),
    }

    write_file("large", lines + "\nd;x")
    expect run_command("-w large -w missing abc")
      == refused("large:10: the score has to be a whole number from 0 to 100")
  })
}

test "byte order marks, CR LF, accents and an unended last line are read" with scenarios {
  with_tool(() => {
    write_file("listed", "\u{feff}now\r\nhère\r\nstraße\r\nn")
    input = "\u{feff}now here (3,4)\r\nStrassen\r\nnowhere\r\nNOW-HERE ( 3, 4 )\r\nnowhere (7)"
    expect run_command("-w listed", input: input) == printed([
      "NOWHERE (3,4)",
      "NOWHERE",
      "NOWHERE (7)",
      "  NOW+HERE  NOW + HERE",
      "STRASSEN",
      "  STRASSE+N  STRASSE + N",
    ])
  })
}
