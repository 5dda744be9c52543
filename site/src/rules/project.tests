import ./helpers { march, ship, small_plan }
import ./sample { sample_project }

fn saved() -> Text { json.encode(Project { name: "Small", plan: small_plan() }) }

test "a project reads back as it was saved" {
  project = sample_project(march(17))
  expect read_project(json.encode(project)) == project
}

test "a file that has been edited to break a rule isn't read" {
  (good, bad) = each(
    (`"to":{"id":4`, `"to":{"id":1`),
    (`"to":{"id":4`, `"to":{"id":9`),
    (`"length":5`, `"length":-5`),
    (`"next_id":5`, `"next_id":4`),
    ("true", "false"),
  )
  expect read_project(saved()) is not none
  expect read_project(saved().replace(good, bad)) is none
}

test "a project can't run for more than ten years" {
  var project = Project { name: "Small", plan: small_plan() }
  project.plan.shift(ship, 2500)
  project.check_length()
  project.plan.shift(ship, 200)
  expect project.check_length() fails TooLong {}
  expect read_project(json.encode(project)) is none
}

test "the ten years are 3,660 days, and take in the original too" {
  var project = Project { name: "Small", plan: small_plan(), original: small_plan() }
  for id in 1..=4 { project.plan.remove(id) }
  project.plan.set_start(march(3660))
  project.check_length()
  project.plan.set_start(march(3661))
  expect project.check_length() fails TooLong {}
}
