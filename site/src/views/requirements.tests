import test_tabs { BrowserTab }
import ../rules/holding
import ../rules/opening { read_archive }
import ../sample
import ../test_kit/readings { saved }
import ../test_kit/sample_ids { catalog_image, restored_chart }
import ../test_kit/steps { open_page, select }

with test_tabs

// Expects that what's saved is the sample, but for this one file's requirements.
fn expect_saved(tab: BrowserTab, requirements: holding.Requirements) {
  var expected = copy sample.collection().holdings
  expected[catalog_image - 1].requirements = requirements
  expect read_archive(saved(tab))?.holdings == expected
}

test "each field changes its own requirement, and nothing else" {
  tab = open_page()
  select(tab, catalog_image)
  var required = holding.Requirements {}

  tab.type("Required color", "Not needed")
  required.levels.color = 0
  expect_saved(tab, required)

  tab.click("Accept retouching that this file doesn’t have")
  required.accepts_foreign_retouching = true
  expect_saved(tab, required)

  tab.click("Its hand corrections")
  required.waived = [Correction { file: restored_chart, part: :image }]
  expect_saved(tab, required)

  tab.click("Accept retouching that this file doesn’t have")
  required.accepts_foreign_retouching = false
  expect_saved(tab, required)

  tab.click("Its hand corrections")
  required.waived = []
  expect_saved(tab, required)
}
