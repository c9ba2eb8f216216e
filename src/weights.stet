// The moves out of one stage. The chance of each is its weight, out of their total.
import big { Integer }
import ./fraction { Fraction }

// For an observed move, it's the number of times that the move was seen. A share of that can have
// any number of digits.
pub type Weight = Integer where it.sign() >= 0

// `by_stage` has the weight of the move to each stage. It's frozen so that copies of a chain, and
// all its endings, can share their rows.
pub type Weights { pub readonly by_stage: Frozen<List<Weight>>, pub readonly total: Weight }
  claim @total.value() == range_list(0, @by_stage.size).sum(to => @by_stage[to].value())

pub fn Weights.new(take by_stage: List<Weight>) -> Weights {
  claim result.by_stage.value == old by_stage
  claim result.sum() == (old by_stage).sum(weight => weight.value())

  var total: Weight = Integer.from_int(0)
  for weight in by_stage { total = total.add(weight) }

  Weights { by_stage: Frozen.of(by_stage), total }
}

pub fn Weights.of_counts(counts: [Size]) -> Weights {
  claim result.size() == counts.size and every to, count in counts { result.at(to) == count }

  Weights(counts.map(count => Integer.from_int(count)))
}

// Returns the weights of a stage that's never left.
pub fn Weights.zeros(size: Size) -> Weights {
  claim result.size() == size and result.sum() == 0

  Weights(List<Weight>.filled(size, Integer.from_int(0)))
}

pub fn Weights.size(self) -> Size { @by_stage.size }

pub spec fn Weights.at(self, to: Int) -> Int {
  claim 0 <= result <= @sum()

  if 0 <= to < @size() { @by_stage[to].value() } else { 0 }
}

pub spec fn Weights.sum(self) -> Int { @total.value() }

pub spec fn is_square(rows: [Weights], size: Int) -> Bool {
  rows.size == size and every row in rows { row.size() == size }
}

pub fn Weights.has(self, to: Size) -> Bool { not @by_stage[to].is_zero() }

pub fn Weights.chance(self, to: Size) -> Fraction { Fraction(@by_stage[to], @total) }

pub fn Weights.without(self, removed: Size) -> Weights {
  claim result.size() == @size()
  claim every to in 0..@size() {
    result.at(to) == if to == removed { 0 } else { @at(to) }
  }

  var by_stage = copy @by_stage.value
  by_stage[removed] = Integer.from_int(0)
  Weights(by_stage)
}
