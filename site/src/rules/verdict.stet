// Compares a derived time with a promised one.
import ./figure { Figure }
import ./minutes { Minutes }

pub type Verdict = kept(spare: Int) | undecided | broken(over: Figure)

// These are in order, with the worst first.
pub table Standing | label: Str {
  broken           | "Broken"
  undecided        | "Can’t tell"
  kept             | "Kept"
}

// Whether this is the right verdict. An unknown time can't keep a promise. It can break one, if its
// known parts are too much already. To trim just what's asked for leaves nothing to spare.
pub spec fn is_verdict(verdict: Verdict, figure: Figure, promised: Int) -> Bool {
  match verdict {
    :kept(spare) => spare >= 0 and figure is :exactly(length) and length + spare == promised
    :undecided => figure is :unknown(floor) and floor <= promised
    :broken(:exactly(over)) => over > 0 and figure is :exactly(length) and length - over == promised
    :broken(:unknown(over)) => over > 0 and figure is :unknown(floor) and floor - over == promised
    :broken(:endless) => figure is :endless
  }
}

pub fn judge(figure: Figure, promised: Minutes) -> Verdict {
  claim is_verdict(result, figure, promised)

  match figure {
    :exactly(length) if length <= promised => :kept(promised - length)
    :exactly(length) => :broken(:exactly(length - promised))
    :unknown(floor) if floor <= promised => :undecided
    :unknown(floor) => :broken(:unknown(floor - promised))
    :endless => :broken(:endless)
  }
}

pub table Verdict.standing(self) -> Standing {
  :kept(_)   => :kept
  :undecided => :undecided
  :broken(_) => :broken
}

// A promise about both the return and the data stands as the worse of the two does.
pub fn overall(on_return: Verdict, on_loss: Verdict?) -> Standing {
  claim (result is :kept) == (on_return is :kept(_) and on_loss is none | some(:kept(_)))
  claim (result is :broken) == (on_return is :broken(_) or on_loss is some(:broken(_)))

  first = on_return.standing()
  second = on_loss?.standing() else :kept
  if Int(first) <= Int(second) { first } else { second }
}
