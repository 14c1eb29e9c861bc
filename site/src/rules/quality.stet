// The qualities that a file can hold, each on a ladder whose lowest rung is "none".
import json { Json }

pub type Level = Int where 0 <= it <= 5

// A quality of the image comes from the capture, so nothing later can supply it. A machine can
// work the others out, but only ever to their first level.
pub table Quality | label: Str        | is_of_image: Bool | top: Level {
  resolution      | "Resolution"      | true              | 5
  color           | "Color"           | true              | 4
  detail          | "Fine detail"     | true              | 3
  margins         | "Margins"         | true              | 3
  text            | "Searchable text" | false             | 2
  contents        | "Contents list"   | false             | 2
}

pub const machine_made: Level = 1

// One value for each quality.
pub data ByQuality<T> { resolution: T, color: T, detail: T, margins: T, text: T, contents: T }
pub ByQuality<T: Json> is Json

pub type Levels = ByQuality<Level>

pub fn by_quality<T>(value_of: fn(Quality) -> T) -> ByQuality<T> {
  ByQuality {
    resolution: value_of(:resolution),
    color: value_of(:color),
    detail: value_of(:detail),
    margins: value_of(:margins),
    text: value_of(:text),
    contents: value_of(:contents),
  }
}

pub fn ByQuality.of(self, quality: Quality) -> edit T {
  match quality {
    :resolution => @resolution
    :color => @color
    :detail => @detail
    :margins => @margins
    :text => @text
    :contents => @contents
  }
}

pub fn reaches(levels: Levels, least: Levels) -> Bool {
  claim result == every quality: Quality { levels.of(quality) >= least.of(quality) }

  Quality.all.all(quality => levels.of(quality) >= least.of(quality))
}

// Counts the rungs by which `levels` is below `wanted`. Being above in one quality doesn't make up
// for being below in another.
pub fn shortfall(levels: Levels, wanted: Levels) -> Int {
  claim result
    == rungs_below(levels.resolution, wanted.resolution)
      + rungs_below(levels.color, wanted.color)
      + rungs_below(levels.detail, wanted.detail)
      + rungs_below(levels.margins, wanted.margins)
      + rungs_below(levels.text, wanted.text)
      + rungs_below(levels.contents, wanted.contents)

  Quality.all.sum(quality => max(wanted.of(quality) - levels.of(quality), 0))
}

spec fn rungs_below(level: Level, wanted: Level) -> Int {
  if level < wanted { wanted - level } else { 0 }
}

pub fn total(levels: Levels) -> Int { Quality.all.sum(quality => levels.of(quality)) }
