// Compares a derived time with a promised one.
import ./figure { Figure }
import ./minutes { Minutes }

pub type Verdict = kept(spare: Int) | undecided | broken(over: Figure)

// These are in order, with the worst first.
pub table Standing | label: Str {
  broken           | "Broken"
  undecided        | "Can’t tell"
  kept             | "Kept"
}

// An unknown time can't keep a promise. It can break one, if its known parts are too much already.
pub fn judge(figure: Figure, promised: Minutes) -> Verdict {
  claim (result is :kept(_)) == (figure is :exactly(length) and length <= promised)
  claim (result is :undecided) == (figure is :unknown(floor) and floor <= promised)
  claim if result is :kept(spare) { figure is :exactly(length) and length + spare == promised }

  // To trim just what's asked for keeps the promise, with nothing to spare.
  claim if result is :broken(:exactly(over)) {
    figure is :exactly(length) and length - over == promised
  }

  claim if result is :broken(:unknown(over)) {
    figure is :unknown(floor) and floor - over == promised
  }

  claim (result is :broken(:endless)) == (figure is :endless)

  match figure {
    :exactly(length) if length <= promised => :kept(promised - length)
    :exactly(length) => :broken(:exactly(length - promised))
    :unknown(floor) if floor <= promised => :undecided
    :unknown(floor) => :broken(:unknown(floor - promised))
    :endless => :broken(:endless)
  }
}

pub table Verdict.standing(self) -> Standing {
  :kept(_)   => :kept
  :undecided => :undecided
  :broken(_) => :broken
}

// A promise about both the return and the data stands as the worse of the two does.
pub fn overall(on_return: Verdict, on_loss: Verdict?) -> Standing {
  claim (result is :kept) == (on_return is :kept(_) and on_loss is none | some(:kept(_)))
  claim (result is :broken) == (on_return is :broken(_) or on_loss is some(:broken(_)))

  first = on_return.standing()
  second = on_loss?.standing() else :kept
  if Int(first) <= Int(second) { first } else { second }
}
