// What a conversion can do to each quality, and what that's called.
import ./rules/conversion { Effect }
import ./rules/quality { Quality }
import ./words { level_name, short_level_name }

// Only the image as a whole can be discarded, and that's chosen under resolution.
pub fn effects_for(quality: Quality) -> List<Effect> {
  if not quality.is_of_image { return [:keep, :discard, :add] }
  var effects: List<Effect> = [:keep]
  for level in reverse 1..quality.top { effects.push(:reduce(level)) }
  if quality == :resolution { effects.push(:discard) }
  for level in 2..=quality.top { effects.push(:pad(level)) }
  effects
}

pub table effect_name(quality: Quality, effect: Effect) -> Text {
  _           | :keep          => "Keeps it"
  :color      | :reduce(2)     => "Discards it, leaving grayscale"
  :margins    | :reduce(level) => "Crops to {level_name(quality, level)}"
  _           | :reduce(level) => "Reduces to {level_name(quality, level)}"
  :resolution | :discard       => "Discards the whole image"
  _           | :discard       => "Discards it"
  _           | :add           => "Adds it by machine"
  :resolution | :pad(level)    => "Upscales to {level_name(quality, level)}"
  _           | :pad(level)    => "Only saves as {level_name(quality, level)}"
}

pub fn short_effect_name(quality: Quality, effect: Effect) -> Text {
  match effect {
    :keep => "Keeps"
    :reduce(level) => "↓ {short_level_name(quality, level)}"
    :discard => "Discards"
    :add => "+ Adds"
    :pad(level) => "As {short_level_name(quality, level)}"
  }
}
