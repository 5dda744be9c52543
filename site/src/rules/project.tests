import ./delays { Comparison }
import ./helpers { History, all_delays, design, manual, march, ship, small_plan }
import ./sample { sample_project }

fn saved() -> Text { json.encode(Project { name: "Small", plan: small_plan() }) }

test "a project reads back as it was saved" {
  project = sample_project(march(17))
  expect read_project(json.encode(project)) == project
}

test "a file that has been edited to break a rule isn't read" {
  (good, bad) = each(
    (`"to":{"id":4`, `"to":{"id":1`),
    (`"to":{"id":4`, `"to":{"id":9`),
    (`"length":5`, `"length":-5`),
    (`"next_id":5`, `"next_id":4`),
    ("true", "false"),
  )
  expect read_project(saved()) is not none
  expect read_project(saved().replace(good, bad)) is none
}

test "a project that was saved before there were status dates opens, and is saved as it was" {
  text = `{"name":"Small","plan":{"start":20878,"calendar":{"week":[true,true,true,true,true,false,false],"holidays":[]},"tasks":[[1,{"name":"Design","length":3,"finished":{"start":20878,"end":20881}}],[2,{"name":"Build","length":5}],[3,{"name":"Manual","length":2,"hold":20885}],[4,{"name":"Ship","length":2}]],"links":{"all":[{"from":{"id":1,"edge":"finish"},"to":{"id":2,"edge":"start"},"lag":0},{"from":{"id":1,"edge":"finish"},"to":{"id":3,"edge":"start"},"lag":0},{"from":{"id":2,"edge":"finish"},"to":{"id":4,"edge":"start"},"lag":0},{"from":{"id":3,"edge":"finish"},"to":{"id":4,"edge":"start"},"lag":0}]},"next_id":5}}`
  var plan = small_plan()
  plan.finish_as_scheduled(design)
  plan.shift(manual, 2)
  project = Project { name: "Small", plan }
  expect read_file(text) == project and json.encode(project) == text
}

test "a file whose progress has been edited to break a rule isn't read" {
  var plan = small_plan()
  plan.set_status_date(march(5))
  plan.set_progress(design, march(2), 4)
  text = json.encode(Project { name: "Small", plan })
  (good, bad) = each(
    (`,"status_date":20882`, ""),
    (`"status_date":20882`, `"status_date":20878`),
    (`"days_left":4`, `"days_left":0`),
    (`"length":3`, `"length":0`),
    (`"length":3`, `"length":3,"finished":{"start":20878,"end":20881}`),
  )
  expect read_project(text) is not none and read_project(text.replace(good, bad)) is none
}

test "every file that the page writes opens, and an edited one is refused or works" (
  history: History,
  pick: u16,
) {
  (original, plan) = history.plans()
  project = Project { name: "Any", plan, original }
  project.check_length() catch _ { return }  // The page refuses the edit that leads to this.
  text = json.encode(project)
  expect read_file(text)?.is_same_as(project) == true

  for key in [`"id":`, `"next_id":`, `"length":`, `"days_left":`] {
    for number in [-1, 0, 1, 2, 3, 4, 5, 6, 7, Int.max_value()] {
      expect_usable(read_file(with_number(text, key, pick, number)) else continue)
    }
  }
}

// Changes the number after one of the places where `key` is.
fn with_number(text: Str, key: Str, pick: Int, number: Int) -> Text {
  var parts: List<Text> = text.split_text(key).list().map(it => "{it}")
  if parts.size == 1 { return text }
  at = 1 + pick % (parts.size - 1)
  parts[at] = "{number}{parts[at][parts[at].bytes.skip(0, ascii_set("0123456789"))..]}"
  parts.join(key)
}

fn expect_usable(take project: Project) {
  links = copy project.plan.links.all
  expect Set.of(links.map(link => (link.from, link.to))).size == links.size
  added = project.plan.add("New", 1)
  original = Schedule(project.original else panic("it was saved with one"))
  comparison = Comparison { now: Schedule(project.plan), original }
  expect comparison.slip(added) is none
  expect all_delays(comparison).all(delay => delay.causes.sum(it => it.days) == delay.days)
}

test "a project can't run for more than ten years" {
  var project = Project { name: "Small", plan: small_plan() }
  project.plan.shift(ship, 2500)
  project.check_length()
  project.plan.shift(ship, 200)
  expect project.check_length() fails TooLong {}
  expect read_project(json.encode(project)) is none
}

test "the ten years are 3,660 days, and take in the original too" {
  var project = Project { name: "Small", plan: small_plan(), original: small_plan() }
  for id in 1..=4 { project.plan.remove(id) }
  project.plan.set_start(march(3660))
  project.check_length()
  project.plan.set_start(march(3661))
  expect project.check_length() fails TooLong {}
}
