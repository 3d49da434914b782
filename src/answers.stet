// The answers that a run reports on.
import ./given { Given }
import ./headings { Headings }
import ./repeats { drop_repeats }

// Each answer once, in the order that they first came, in batches.
pub type Answers {
  letters: List<u8>,
  batch_bounds: List<Size>,
  pub readonly longest: Size,
  pub readonly headings: Headings,
}

// A repeat is dropped, so that its breakdowns aren't listed twice.
pub fn Answers.new(take given: Given, batch_size: Size) -> Answers {
  require batch_size > 0

  (headings, count, longest) = (given.headings(), given.count, given.longest)
  var letters = given.into_lines()
  bounds = drop_repeats(edit letters, count)
  Answers { letters, batch_bounds: bounds_of_batches(bounds, batch_size), longest, headings }
}

// Takes the bounds of the answers: where each starts, and then where the last ends.
fn bounds_of_batches(bounds: [Size], batch_size: Size) -> List<Size> {
  require batch_size > 0

  count = bounds.size - 1
  List.filled_by(count.ceil_div(batch_size) + 1, batch => bounds[min(batch * batch_size, count)])
}

pub fn Answers.batch_count(self) -> Size { @batch_bounds.size - 1 }

pub fn Answers.batch(self, number: Size) -> List<[u8]> {
  claim every answer in result { answer.size <= @longest }

  batch = @letters[@batch_bounds[number]..@batch_bounds[number + 1] - 1].split('\n').list()
  if batch.any(answer => answer.size > @longest) { panic("an answer is longer than the longest") }

  batch
}
