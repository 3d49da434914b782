// What's printed below an answer's heading.
import ./dictionary { Dictionary }
import ./search { Limits, best_constructions }

// A line for each construction, with its diagram and its recipe.
pub fn construction_lines(dictionary: Dictionary, answer: [u8], limits: Limits) -> Text {
  constructions = best_constructions(dictionary, answer, limits)
  diagrams = constructions.map(construction => construction.diagram(dictionary))
  width = diagrams.map(diagram => diagram.size).max() else return "  no constructions\n"
  var report = ""
  for position, construction in constructions {
    report.add("  {diagrams[position].pad_end(width)}  {construction.recipe(dictionary)}\n")
  }

  report
}
