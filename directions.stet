// The four variances, and how they combine.

// Which way a value travels at one use: out of the type, or into it.
pub type Direction = produced | consumed

// The directions that a parameter is used in. Elsewhere these are called bivariant, covariant,
// contravariant and invariant.
pub type Variance = unused | produced | consumed | both

// The direction of a use that goes `inner` within something that itself goes this way. A function
// that's taken in has its argument handed out, so two flips cancel.
pub fn Direction.compose(self, inner: Direction) -> Direction {
  if self == inner { :produced } else { :consumed }
}

pub fn Variance.has(self, direction: Direction) -> Bool {
  match self {
    :unused => false
    :produced => direction == :produced
    :consumed => direction == :consumed
    :both => true
  }
}

// Returns a direction that this variance has and `declared` doesn't allow, if there is one. If
// there are two, it's `:produced`.
pub fn Variance.beyond(self, declared: Variance) -> Direction? {
  claim if result is some(direction) { @has(direction) and not declared.has(direction) }
  claim (result is none) == (declared == :both or declared == self or self == :unused)
  claim if self == :both and declared == :unused { result == :produced }

  Direction.all.first_where(direction => @has(direction) and not declared.has(direction))
}

pub fn variance_of(is_produced: Bool, is_consumed: Bool) -> Variance {
  claim result.has(:produced) == is_produced and result.has(:consumed) == is_consumed

  match (is_produced, is_consumed) {
    (false, false) => :unused
    (true, false) => :produced
    (false, true) => :consumed
    (true, true) => :both
  }
}
