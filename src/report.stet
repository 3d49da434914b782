// What's printed for an answer.
import ./dictionary { Dictionary }
import ./search { Limits, best_constructions }

// The answer, and below it a line for each construction, with its diagram and its recipe.
pub fn answer_report(dictionary: Dictionary, answer: [u8], limits: Limits) -> Text {
  constructions = best_constructions(dictionary, answer, limits)
  diagrams = constructions.map(construction => construction.diagram(dictionary))
  var report = "{answer.utf8_lossy()}\n"
  width = diagrams.map(diagram => diagram.size).max() else return report + "  no constructions\n"
  for position, construction in constructions {
    report.add("  {diagrams[position].pad_end(width)}  {construction.recipe(dictionary)}\n")
  }

  report
}
