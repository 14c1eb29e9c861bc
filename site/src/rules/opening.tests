// A collection's text may have been edited by hand, or written by another program.
import json
import ../plan_words
import ../sample
import ./assessment { Assessment }
import ./plan { plan_for }
import ./remaking { with_job_done }

type Number = Int where 0 <= it <= 9
type Slips = List<(u16, Number)> where it.size <= 3

test "with some digits changed, the sample is refused, or can be planned for and saved" (
  slips: Slips,
) {
  var bytes = json.encode(sample.collection()).into_bytes()
  digits = List.filled_by(bytes.size, at => at).filter(at => bytes[at].is_digit())
  for (position, number) in slips { bytes[digits[Int(position) % digits.size]] = "{number}"[0] }
  opened = read_archive(bytes.utf8() else panic("only digits changed")) else {
    expect not slips.is_empty()
    return
  }

  expect read_archive(json.encode(opened)) == opened
  assessment = Assessment.of(opened)
  plan = plan_for(assessment)
  expect plan_words.as_text(assessment, plan).starts_with("TO REMAKE")
  for job in plan.jobs { expect with_job_done(opened, job) is not none }
}
