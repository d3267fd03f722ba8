import ./entries { Mistake }
import ./model
import ./parishes { Parish, parish_with_stray_paper }
import ./plan { Plan }

// Returns whether the parish is refused, once that's been compared with the model.
fn is_refused(seed: Int) -> Bool {
  Parish { rules: diocese, entries } = parish_with_stray_paper(seed)
  records = Register(entries)
  expected = model.dead_and_alive(diocese, entries)
  _ = Plan(diocese, records) catch Mistake(mistake) {
    expect expected.any(id => mistake.message().starts_with("\"{id}\" has a death paper"))
    return true
  }

  expect expected.is_empty()
  false
}

test "a parish is refused just if someone is both dead and alive, under any rules" (seed: Int) {
  _ = is_refused(seed)
}
