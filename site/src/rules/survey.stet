// Carries every loss down the outline.
import ./archive { Archive, position_in }
import ./content { Correction, Part }
import ./holding { Holding }
import ./ids { Id }
import ./lineage { Lineage, has_clean_record, restores_nothing }
import ./quality { Quality, reaches }
import ./workshop { Workshop }

// `ancestors` has the positions of the files that it descends from, with the original first. Files
// are of the same `work` if they descend from the same original, whose id that is. `exemplar` is
// the position of the last file in its line that wasn't made by a plain copy, and may be its own.
pub data Entry {
  holding: Holding,
  lineage: Lineage,
  ancestors: List<Size>,
  work: Id,
  exemplar: Size,
}

// `succeeded` has each file that another is recorded as replacing. Most aren't, and that saves
// searching the survey for their heirs.
pub type Survey {
  pub readonly workshop: Workshop,
  pub readonly entries: List<Entry>,
  pub readonly succeeded: Set<Id>,
}
  claim every entry in @entries {
    if entry.holding.replaces is some(id) { @succeeded.has(id) }
  }
  // However long its line is, no file gets back what one of its ancestors was without.
  claim every entry in @entries { follows_its_line(@entries, entry) }
  // A replacement is newer than its file, so a line of replacements comes to an end.
  claim every entry in @entries { (entry.holding.replaces else 0) < entry.holding.id }
  // No file is saved as less than it holds.
  claim every entry in @entries { reaches(entry.lineage.looks, entry.lineage.content.holds) }
  // Plain copies lose nothing, and change neither what a file holds nor what it's saved as.
  claim every entry in @entries { matches_its_exemplar(@entries, entry) }

spec fn follows_its_line(entries: [Entry], entry: Entry) -> Bool {
  every at in entry.ancestors {
    at < entries.size and restores_nothing(entries[at].lineage, entry.lineage)
  }
}

spec fn matches_its_exemplar(entries: [Entry], entry: Entry) -> Bool {
  entries.get(entry.exemplar) is some(exemplar)
    and exemplar.lineage.content.holds == entry.lineage.content.holds
    and exemplar.lineage.looks == entry.lineage.looks
    and has_clean_record(exemplar.lineage) == has_clean_record(entry.lineage)
}

pub spec fn is_survey_of(archive: Archive, survey: Survey) -> Bool {
  identical(survey.workshop, archive.workshop)
    and survey.entries.size == archive.holdings.size
    and (every at, entry in survey.entries { entry.holding == archive.holdings[at] })
    and every entry in survey.entries { is_traced(archive, survey.entries, entry) }
}

// A copy is what its conversion makes of its source, and descends from all that the source does.
spec fn is_traced(archive: Archive, entries: [Entry], entry: Entry) -> Bool {
  match entry.holding.origin {
    :captured(capture) => entry.work == entry.holding.id
      and entry.lineage.content.holds == capture.levels
      and lineage.of_original(entry.holding, capture) returns _
      and entry.lineage == lineage.of_original(entry.holding, capture)
      and entry.ancestors.is_empty()
      and position_in(archive.holdings, entry.holding.id) == entry.exemplar
    :made(making) => position_in(archive.holdings, making.source) is some(at)
      and at < entries.size
      and archive.workshop.conversions.get(making.conversion) is some(used)
      and entries[at].lineage.of_copy(entry.holding, used) returns _
      and entry.lineage == entries[at].lineage.of_copy(entry.holding, used)
      and entry.ancestors == entries[at].ancestors + [at]
      and entry.work == entries[at].work
      and if used.is_plain_copy(entries[at].lineage.content.format) {
        entry.exemplar == entries[at].exemplar
      } else {
        position_in(archive.holdings, entry.holding.id) == entry.exemplar
      }
  }
}

pub fn Survey.of(archive: Archive) -> Survey {
  claim is_survey_of(archive, result)

  // Work that was done by hand on a file is among the things that it holds.
  claim every entry in result.entries {
    every part: Part {
      if entry.holding.hand_work.on(part) is not none {
        entry.lineage.content.corrections.has(Correction { file: entry.holding.id, part })
      }
    }
  }

  var entries = List<Entry>()
  for holding in archive.holdings { entries.push(entry_for(archive, entries, holding)) }
  succeeded = Set.of(entries.filter_map(it => it.holding.replaces))
  Survey { workshop: archive.workshop, entries, succeeded }
}

fn entry_for(archive: Archive, earlier: [Entry], holding: Holding) -> Entry {
  match holding.origin {
    :captured(capture) => Entry {
      holding,
      lineage: lineage.of_original(holding, capture),
      ancestors: [],
      work: holding.id,
      exemplar: earlier.size,
    }
    :made(making) => {
      at = archive.position_of(making.source) else panic("an archive has every copy's source")
      source = earlier[at]
      used = archive.workshop.conversions[making.conversion]
      is_plain = used.is_plain_copy(source.lineage.content.format)
      Entry {
        holding,
        lineage: source.lineage.of_copy(holding, used),
        ancestors: source.ancestors + [Size(at)],
        work: source.work,
        exemplar: if is_plain { source.exemplar } else { earlier.size },
      }
    }
  }
}

pub fn Survey.position_of(self, id: Id) -> Int? { @entries.find_where(it => it.holding.id == id) }

pub fn Survey.format_of(self, file: Id) -> Id? {
  @entries[try @position_of(file)].lineage.content.format
}

pub fn Survey.note_on(self, correction: Correction) -> Text {
  at = @position_of(correction.file) else panic("a file's line is in its survey")
  @entries[at].holding.hand_work.on(correction.part)
    else panic("a correction is a file's hand work")
}

// Says whether the source's format is one that the conversion reads.
pub fn Survey.can_make_from(self, source: Id, conversion: Id) -> Bool {
  format = @format_of(source) else return false
  @workshop.conversions.get(conversion)?.can_read(format) else false
}

// Only plain copies lie between the two files, and they carry the same hand corrections.
pub fn Entry.is_exact_copy_of(self, other: Entry) -> Bool {
  (own, others) = (@lineage.content.corrections, other.lineage.content.corrections)
  @exemplar == other.exemplar and own.all(it => others.has(it)) and others.all(it => own.has(it))
}

// To call a file a master is to say that it has all that its line ever had.
pub fn Entry.is_false_master(self) -> Bool {
  spec is_poorer = any quality: Quality {
    @lineage.looks.of(quality) > @lineage.content.holds.of(quality) or @lineage.has_lost(quality)
  }

  claim result == (@holding.is_master and (is_poorer or @lineage.dropped.size > 0))

  @holding.is_master and @lineage.is_poorer_than_it_looks()
}
