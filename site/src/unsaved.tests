// What the page does about a change that the browser couldn't save.
import test_tabs { BrowserTab, css, role }
import ./page_helpers { open_plan }
import ./rules/helpers { design }
import ./rules/project { read_file }

with test_tabs

// A test's tab always agrees to leave.
const asked: List<Text> = ["Leave site?"]

fn open_with_storage_full() -> BrowserTab {
  tab = open_plan()
  tab.set_storage_full(true)
  tab
}

test "the browser asks before an unsaved tick is lost, even once the warning is dismissed" {
  tab = open_with_storage_full()
  for target in ["Design is finished", "Dismiss", "Project", "Save to a file"] { tab.click(target) }
  expect read_file(tab.downloads()[0].text())?.plan.tasks[design].is_finished() == true
  tab.reload()
  expect tab.browser_messages() == asked
}

test "once a save works again, the warning goes and nothing is asked" {
  tab = open_with_storage_full()
  tab.click("Design is finished")
  expect tab.has_text(css("body"), "couldn't be saved")
  tab.set_storage_full(false)
  tab.click("Build is finished")
  expect not tab.has_text(css("body"), "couldn't be saved")
  tab.reload()
  expect tab.browser_messages() == []
  expect tab.is_checked("Design is finished") and tab.is_checked("Build is finished")
}
