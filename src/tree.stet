// A list of shapes that's halved again and again, with a shape that covers each part. A search can
// then pass over a whole part at once.

// The shapes from one index up to another.
pub data Run { from: Size, to: Size } where from < to

pub fn Run.size(self) -> Size { @to - @from }

pub fn Run.halves(self) -> (Run, Run) {
  require @size() > 1

  (Run { from: @from, to: @middle() }, Run { from: @middle(), to: @to })
}

fn Run.middle(self) -> Size { (@from + @to) / 2 }

// The shapes have the even slots, and a longer run has the odd one between its halves.
fn Run.slot(self) -> Int {
  if @size() == 1 { 2 * @from } else { 2 * @middle() - 1 }
}

pub type Tree<T> { covers: List<T> }

pub fn Tree.new<T: Plain>(shapes: [T], cover_both: fn(T, T) -> T) -> Tree<T> {
  require shapes.size > 0

  var covers = List.filled_by(2 * shapes.size, slot => shapes[slot / 2])
  fill(edit covers, Run { from: 0, to: shapes.size }, cover_both)
  Tree { covers }
}

fn fill<T: Plain>(edit covers: [T], run: Run, cover_both: fn(T, T) -> T) {
  if run.size() == 1 { return }
  (first, second) = run.halves()
  fill(edit covers, first, cover_both)
  fill(edit covers, second, cover_both)
  covers[run.slot()] = cover_both(covers[first.slot()], covers[second.slot()])
}

pub fn Tree.root(self) -> Run { Run { from: 0, to: @covers.size / 2 } }

// The run has to come from halving the root. A single shape is its own cover.
pub fn Tree.cover(self, run: Run) -> read T { @covers[run.slot()] }
