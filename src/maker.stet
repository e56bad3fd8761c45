// Draws boards until it finds good puzzles, and picks three for a sheet.
import random
import ./board { Board, Plan, Point, random_board }
import ./circuit { Setting, is_closed, minus, plus }
import ./ideas
import ./puzzle { Puzzle, Survey }
import ./scenes { Scene }
import ./solver

pub table Level | title: Str | plan: Plan {
  easy          | "Easy"     | Plan { width: 3, height: 2, rooms: 4, bulbs: 4, switches: 3 }
  medium        | "Medium"   | Plan { width: 4, height: 2, rooms: 5, bulbs: 5, switches: 4 }
  hard          | "Hard"     | Plan { width: 4, height: 3, rooms: 6, bulbs: 6, switches: 5 }
}

// What the goal has to depend on.
type Lesson = bypass | shared_path | both

// A puzzle, and where its nodes are drawn.
pub data Exercise { level: Level, scene: Scene, puzzle: Puzzle, points: List<Point> }

pub type Difficulty = mixed | easy | medium | hard

// Every sheet teaches both lessons.
table lineup(difficulty: Difficulty) -> [(Level, Lesson); 3] {
  :mixed  => [(:easy, :bypass), (:medium, :shared_path), (:hard, :both)]
  :easy   => [(:easy, :bypass), (:easy, :shared_path), (:easy, :bypass)]
  :medium => [(:medium, :bypass), (:medium, :shared_path), (:medium, :both)]
  :hard   => [(:hard, :bypass), (:hard, :shared_path), (:hard, :both)]
}

// At least two bulbs glow, and at least one is dark.
pub spec fn is_mixed_goal(puzzle: Puzzle) -> Bool {
  any a: Size {
    any b: Size { a != b and puzzle.glows(a) and puzzle.glows(b) }
  } and any bulb: Size { puzzle.is_dark(bulb) }
}

// The first setting has every switch open, and the last has every switch closed.
pub spec fn is_worth_asking(puzzle: Puzzle) -> Bool {
  (ideas.has_bypass(puzzle) or ideas.has_shared_path(puzzle))
    and is_mixed_goal(puzzle)
    and 0 < puzzle.answer < puzzle.circuit().setting_count() - 1
}

pub spec fn is_good_sheet(exercises: [Exercise]) -> Bool {
  exercises.size == 3
    and every exercise in exercises { is_worth_asking(exercise.puzzle) }
    and any exercise in exercises { ideas.has_bypass(exercise.puzzle) }
    and any exercise in exercises { ideas.has_shared_path(exercise.puzzle) }
}

spec fn has_lesson(puzzle: Puzzle, lesson: Lesson) -> Bool {
  (lesson is :shared_path or ideas.has_bypass(puzzle))
    and (lesson is :bypass or ideas.has_shared_path(puzzle))
}

pub fn make_exercises(difficulty: Difficulty, seed: Int) -> List<Exercise> {
  claim is_good_sheet(result)

  var rng = random.stream(seed, Int(difficulty)), made = List<Exercise>()
  evening = rng.sample(Scene.all, 3).sorted_by(scene => Int(scene))
  for at, (level, lesson) in lineup(difficulty) {
    invariant made.size == at
    invariant every done, exercise in made {
      is_worth_asking(exercise.puzzle) and has_lesson(exercise.puzzle, lineup(difficulty)[done].1)
    }

    loop {
      board = random_board(level.plan, edit rng) else continue
      puzzle = choose_puzzle(board, lesson, edit rng) else continue
      if made.any(earlier => is_alike(earlier.puzzle.survey, puzzle.survey)) { continue }
      made.push(Exercise { level, scene: evening[at], puzzle, points: board.points })
      break
    }
  }

  made
}

// Returns one of the board's best goals that teach the lesson, or none if it has none.
fn choose_puzzle(board: Board, lesson: Lesson, edit rng: random.Rng) -> Puzzle? {
  claim if result is some(puzzle) { is_worth_asking(puzzle) and has_lesson(puzzle, lesson) }
  claim if result is some(puzzle) {
    every answer in 1..puzzle.survey.flows.size - 1 {
      if Puzzle.with_answer(puzzle.survey, answer) is some(rival) and is_good_goal(rival, lesson) {
        brightness_levels(rival) <= brightness_levels(puzzle)
      }
    }
  }

  if has_idle_wiring(board) { return none }
  survey = Survey(board.circuit)
  if not is_lively(survey) { return none }

  // The sheet draws every switch open, and a pupil's first guess is to close them all.
  var puzzles = List<Puzzle>()
  for answer in 1..survey.flows.size - 1 {
    invariant every puzzle in puzzles { is_worth_asking(puzzle) and has_lesson(puzzle, lesson) }
    invariant every puzzle in puzzles { puzzle.survey == survey }
    invariant every tried in 1..answer {
      if Puzzle.with_answer(survey, tried) is some(rival) and is_good_goal(rival, lesson) {
        puzzles.has(rival)
      }
    }

    puzzle = Puzzle.with_answer(survey, answer) else continue
    if is_good_goal(puzzle, lesson) { puzzles.push(puzzle) }
  }

  rng.shuffle(edit puzzles)
  puzzles.max_by(puzzle => brightness_levels(puzzle))
}

// Whether plain wires make a loop, or join the terminals or the two ends of a bulb or a switch.
fn has_idle_wiring(board: Board) -> Bool {
  parts = board.circuit.parts
  island = solver.joined_nodes(board.circuit, 0)

  // Without loops, each wire joins two islands into one.
  has_loop = parts.count(part => part.kind is :wire) != island.size - Set.of(island).size
  has_loop
    or island[plus] == island[minus]
    or parts.any(part => part.kind is not :wire and island[part.from] == island[part.to])
}

// Whether every bulb can glow, each in its own settings, and no switch is just an on-off switch.
fn is_lively(survey: Survey) -> Bool {
  bulbs = survey.circuit.bulbs()
  histories = bulbs.map(bulb => survey.flows.map(flow => flow.carries(bulb)))
  if Set.of(histories).size < bulbs.size or histories.any(history => not history.has(true)) {
    return false
  }

  var lit_settings = List<Setting>()
  for setting, flow in survey.flows {
    if bulbs.any(bulb => flow.carries(bulb)) { lit_settings.push(setting) }
  }

  for switch in 0..survey.circuit.switch_count {
    closed_count = lit_settings.count(setting => is_closed(setting, switch))
    if closed_count == 0 or closed_count == lit_settings.size { return false }
  }

  true
}

fn is_good_goal(puzzle: Puzzle, lesson: Lesson) -> Bool {
  claim if result { is_mixed_goal(puzzle) and has_lesson(puzzle, lesson) }

  glowing = puzzle.glowing_bulbs()
  dark = puzzle.dark_bulbs()
  if glowing.size < 2 or dark.is_empty() { return false }
  prove puzzle.glows(glowing[0]) and puzzle.glows(glowing[1]) and puzzle.is_dark(dark[0])
  teaches(puzzle, lesson)
}

fn teaches(puzzle: Puzzle, lesson: Lesson) -> Bool {
  claim if result { has_lesson(puzzle, lesson) }

  has_bypass = not ideas.bypasses(puzzle).is_empty()
  has_shared_path = not ideas.shared_paths(puzzle).is_empty()
  match lesson {
    :bypass => has_bypass
    :shared_path => has_shared_path
    :both => has_bypass and has_shared_path
  }
}

// A ranking is more interesting when fewer bulbs tie.
fn brightness_levels(puzzle: Puzzle) -> Int {
  Set.of(puzzle.glowing_bulbs().map(bulb => puzzle.survey.rank(puzzle.answer, bulb))).size
}

// Whether two circuits give the same currents, apart from which bulb and which setting has which.
// That catches one circuit that's drawn in two ways.
fn is_alike(a: Survey, b: Survey) -> Bool { fingerprint(a) == fingerprint(b) }

fn fingerprint(survey: Survey) -> List<List<Text>> {
  rows = survey.flows.map(flow => {
    if flow.is_short() { return List<Text>() }
    survey.circuit.bulbs().map(bulb => "{flow.current(bulb)}").sorted()
  })

  rows.sorted()
}
