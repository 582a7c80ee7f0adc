// The flashes that a player has fired at one stone and seen to the end, oldest first.
import ./aim { Aim }

pub data Try { aim: Aim, cups_lit: Int }

pub fn best_of(tries: [Try]) -> Try? {
  claim (result is none) == every it in tries { it.cups_lit <= 0 }

  // No try lit more cups, and no later one lit as many.
  claim if result is some(best) {
    any i, it in tries {
      it == best
        and (every earlier in tries[..i] { earlier.cups_lit <= best.cups_lit })
        and (every later in tries[i + 1..] { later.cups_lit < best.cups_lit })
    }
  }

  most = try tries.map(it => it.cups_lit).max()
  if most > 0 { tries.last_where(it => it.cups_lit == most) } else { none }
}

pub fn cups_lit_at(aim: Aim, tries: [Try]) -> Int? {
  // Nothing is given away about an aim that hasn't been tried.
  claim (result is none) == every it in tries { it.aim != aim }
  claim if result is some(cups_lit) { tries.has(Try { aim, cups_lit }) }

  tries.last_where(it => it.aim == aim)?.cups_lit
}
