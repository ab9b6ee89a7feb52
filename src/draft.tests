// These tests put every site on one line, in millimetres, with a clearance of 10.
import ./geometry { Point }

fn probe_at(x: Int) -> Probe {
  Probe {
    target: :pad,
    site: Site { at: Point { x: 1000 * x, y: 0 }, size: :p100 },
    ceiling: Ceiling { size: :p100 },
  }
}

fn settled(wanted: [List<Int>], taken: [Int]) -> List<Int?> {
  draft = Draft.new(wanted.map(options => options.map(probe_at)), 10_000)
  choices = draft.settle(taken.map(x => probe_at(x).site))
  choices.map(choice => choice.map(probe => probe.site.at.x / 1000))
}

test "each test point gets its first option that fits" {
  expect settled([[0, 50], [9, 10, 30], [15], []], []) == [0, 10, none, none]
}

test "a draft stands if the neighbours' sites are clear of it" {
  expect settled([[0, 50], [5]], [-10, 50]) == [0, none]
}

test "a probe that loses its site at a seam moves to its next option" {
  expect settled([[0, 50]], [-9]) == [50]
}

test "the room that a moved probe leaves goes to the test point that it crowded out" {
  expect settled([[0], [5], [12, 40]], []) == [0, none, 12]
  expect settled([[0], [5], [12, 40]], [-9]) == [none, 5, 40]
}
