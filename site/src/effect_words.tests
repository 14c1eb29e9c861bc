import ./rules/conversion { Conversion }
import ./rules/fixtures { keeps, scan }

// The officer goes by the words in the form, and no claim can read those.
test "each choice that says “Only saves as” gives just the level that it names" {
  quality = each(Quality.all)
  for effect in effects_for(quality) {
    named = copy effect_name(quality, effect).strip_prefix("Only saves as ") else continue
    var tool = Conversion { name: "Tool", effects: keeps }
    tool.effects.of(quality) = effect
    for level in 0..=quality.top {
      var source = scan
      source.of(quality) = level
      saved_as = tool.looks_after(source).of(quality)
      expect level_name(quality, saved_as) == named
      expect tool.holds_after(source).of(quality) == min(level, saved_as)
    }
  }
}
