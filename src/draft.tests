// These tests put every site on one line, in millimetres, with a clearance of 10.
import ./samples { mm, probe_on, site_at }

fn settled(wanted: [List<Int>], taken: [Int]) -> List<Int?> {
  draft =
    Draft.new(wanted.map(candidates => candidates.map(x => probe_on(site_at(x * mm)))), 10 * mm)
  choices = draft.settle(taken.map(x => site_at(x * mm)))
  choices.map(choice => choice.map(probe => probe.least_site.at.x / mm))
}

test "each test point gets its first candidate that fits" {
  expect settled([[0, 50], [9, 10, 30], [15], []], []) == [0, 10, none, none]
}

test "a draft stands if the neighbours' sites are clear of it" {
  expect settled([[0, 50], [5]], [-10, 50]) == [0, none]
}

test "a probe that loses its site at a seam moves to its next candidate" {
  expect settled([[0, 50]], [-9]) == [50]
}

test "the room that a moved probe leaves goes to the test point that it crowded out" {
  expect settled([[0], [5], [12, 40]], []) == [0, none, 12]
  expect settled([[0], [5], [12, 40]], [-9]) == [none, 5, 40]
}
