// Reads a collection that was saved in the browser or downloaded, by this page or an earlier one.
import json { Json }
import ./archive { Archive }
import ./consent { has_no_idle_waiver }
import ./holding { Requirements }

// A waiver used to be one flag for the whole file. These pick just that flag out of a collection.
data Flags is Json { holdings: List<FileFlags> }
data RequirementFlags { needs_corrections: Bool = true }

// The version is named, or a file that's saved with one would be refused here.
data FileFlags { version: Int = 1, requirements: RequirementFlags = RequirementFlags {} }
FileFlags is Json { version as "stet_version" }

// Use this in place of decoding an Archive, which would skip such a flag. It covers the corrections
// that its file carries as it's read. Returns none if the text isn't a collection.
pub fn read_archive(text: Str) -> Archive? {
  claim if result is some(opened) { has_no_idle_waiver(opened) }

  // Opening gives up nothing that the text doesn't, by a waiver or by the old flag.
  claim if result is some(opened) {
    json.try_decode<Archive>(text) is some(saved)
      and json.try_decode<Flags>(text) is some(old_flags)
      and every at, file in opened.holdings {
        was = saved.holdings[at].requirements
        file.requirements == Requirements { ..was, waived: file.requirements.waived }
          and every correction in file.requirements.waived {
            was.waived.has(correction)
              or old_flags.holdings.get(at)?.requirements.needs_corrections == false
          }
      }
  }

  archive = try json.try_decode<Archive>(text)
  flags = try json.try_decode<Flags>(text)
  if flags.holdings.size != archive.holdings.size { panic("both are read from one list of files") }
  archive.waiving(
    (at, correction) => archive.holdings[at].requirements.waived.has(correction)
      or not flags.holdings[at].requirements.needs_corrections
  )
}
