import ./profile { Reading, Span }

const plumb_a = Plumb { name: "A", position: Point { x: 0, y: 0 } }
const plumb_b = Plumb { name: "B", position: Point { x: 0, y: 1000 } }

fn span(below: Length, above: Length) -> Span {
  Span {
    below: Reading { landing: "G", height: 0, offset: below },
    above: Reading { landing: "1", height: 3000, offset: above },
  }
}

fn measured(wall: Wall, plumb: Plumb, span: Span) -> Profile {
  Profile { wall, plumb, readings: [span.below, span.above] }
}

// The right wall leans in from x 500 to x 480, as measured from plumb line A.
fn survey_with(others: [Profile]) -> Survey {
  Survey {
    axes: Axes { x: :right, y: :back },
    limits: Limits { spacing: 3000, shift: 20 },
    profiles: others + [measured(:right, plumb_a, span(500, 480))],
  }
}

fn Survey.judge(self, x: Length, height: Length) -> Verdict {
  @brackets(@profile_of(:right, plumb_a), Point { x, y: 900 }, [height])[0].verdict
}

test "a bracket gets a reach, a clash or a request for a measurement" {
  survey = survey_with([])
  expect survey.judge(400, 1500) == :reach(90, :estimated(span(500, 480)))
  expect survey.judge(495, 1500) is :clash(Clash { wall: :right, depth: 5, .. }, none)
  expect survey.judge(400, 3000.1) is :measure(:unknown(:above_highest(_)))
}

test "the reach comes from the rail's own plumb line, but any line can show a clash" {
  survey = survey_with([measured(:right, plumb_b, span(450, 450))])
  expect survey.judge(400, 1500) is :reach(90, _)
  expect survey.judge(460, 1500) is :clash(Clash { plumb: "B", depth: 10, .. }, none)
}

test "a rail inside a wall that it isn't fixed to gets no reach" {
  survey = survey_with([measured(:back, plumb_a, span(905, 885))])
  expect survey.judge(400, 0) is :reach(100, _)
  expect survey.judge(400, 1500) is :clash(Clash { wall: :back, depth: 5, .. }, none)
}

test "a bracket that's inside two walls names its own, though the other is deeper" {
  survey = survey_with([measured(:back, plumb_a, span(800, 800))])
  expect survey.judge(495, 1500) is :clash(Clash { wall: :right, depth: 5, .. }, none)
}

test "an exceeded limit on another wall doesn't hold a bracket back" {
  survey = survey_with([measured(:left, plumb_a, span(-500, -600))])
  expect survey.judge(400, 1500) is :reach(90, _)
}

test "a wall that the plumb line never measured has no readings" {
  expect survey_with([]).profile_of(:right, plumb_b).readings.is_empty()
  expect survey_with([]).profile_of(:left, plumb_a).readings.is_empty()
}

fn rail_at(x: Length, bracket_heights: [Length]) -> Rail {
  position = Point { x, y: 900 }
  Rail {
    name: "car",
    position,
    wall: :right,
    plumb: plumb_a,
    bracket_heights: copy bracket_heights,
  }
}

test "one bracket to measure leaves a rail without all its reaches" {
  expect survey_with([]).assess(rail_at(480, [0, 1500, 3000])).is_clear_with_all_reaches()
  expect not survey_with([]).assess(rail_at(480, [0, 1500, 3001])).is_clear_with_all_reaches()
}

test "a clash at a landing is found though no bracket is there" {
  assessment = survey_with([]).assess(rail_at(480.1, [1500]))
  basis = Basis.measured(span(500, 480).above)
  expect assessment.brackets[0].verdict is :reach(9.9, _)
  expect assessment.landing_clashes == [Clash { wall: :right, plumb: "A", basis, depth: 0.1 }]
  expect not assessment.is_clear_with_all_reaches()
}
