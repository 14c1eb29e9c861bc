// A copy that a search is considering. Both searches for a master's route go by these.
import ./content { Content }
import ./ids { Id }
import ./quality { Levels, Quality }

// `content` is what the steps would make of their source, and `looks` is what that's saved as.
pub data TrialCopy { steps: List<Id>, content: Content, looks: Levels }

// Whatever steps leave the other unpadded would leave this one so too. How far a quality is padded
// doesn't matter, since the steps that take padding off take all of it. But a quality that a copy
// hasn't got at all can't be padded later.
pub fn TrialCopy.is_no_more_padded_than(self, other: TrialCopy) -> Bool {
  Quality.all.all(quality => if other.looks.of(quality) == 0 {
    @looks.of(quality) == 0
  } else {
    other.is_padded_in(quality) or not @is_padded_in(quality)
  })
}

fn TrialCopy.is_padded_in(self, quality: Quality) -> Bool {
  @looks.of(quality) > @content.holds.of(quality)
}
