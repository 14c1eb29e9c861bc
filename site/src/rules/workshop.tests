import ./fixtures {
  alto, duplicate, jpeg, png, read_text, scan, shrink, small_workshop, tiff, upscale,
}
import ./quality

const master = Content { format: tiff, holds: scan }

test "a conversion runs only on a format that it reads, while it's available" {
  var workshop = small_workshop()
  expect workshop.convert(master, shrink)?.format == jpeg
  expect workshop.convert(master, duplicate) == master
  expect workshop.convert(master, upscale) is none
  workshop.conversions[shrink].is_available = false
  expect workshop.convert(master, shrink) is none
}

test "text isn't read from an image that only looks sharp enough" {
  workshop = small_workshop()
  small = workshop.convert(master, shrink) else panic("a TIFF can be shrunk")
  upscaled = workshop.convert(small, upscale) else panic("a JPEG can be upscaled")
  expect workshop.convert(master, read_text)?.format == alto
  expect workshop.convert(upscaled, read_text) is none
}

test "an obsolete format is read but not written, and an unreadable one is neither" {
  var workshop = small_workshop()
  workshop.formats[tiff].standing = :obsolete
  expect workshop.convert(master, shrink) is not none
  expect workshop.convert(master, duplicate) is none
  workshop.formats[tiff].standing = :unreadable
  expect workshop.convert(master, shrink) is none
}

test "a file is remade in its own format, or else its successor, or else any" {
  var workshop = small_workshop()
  expect workshop.format_for_remake(jpeg) == jpeg
  workshop.formats[jpeg].standing = :obsolete
  expect workshop.format_for_remake(jpeg) == png
  workshop.formats[png].standing = :obsolete
  expect workshop.format_for_remake(jpeg) is none
}

test "text can't be read from a file that has no image" {
  var workshop = small_workshop()
  workshop.conversions[read_text].least_resolution = 0
  var blank = master
  blank.holds.resolution = 0
  expect workshop.convert(master, read_text) is not none
    and workshop.convert(blank, read_text) is none
}

test "a contents list is detected in an image or in text, and not in an earlier list" {
  var workshop = small_workshop()
  workshop.conversions[duplicate].effects.contents = :add
  can_detect = [(5, 0), (0, 1), (0, 0)].map(((resolution, text)) => {
    holds = quality.Levels { ..scan, resolution, text, contents: 2 }
    workshop.convert(Content { ..master, holds }, duplicate) is not none
  })

  expect can_detect == [true, true, false]
}
