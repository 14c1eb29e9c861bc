// A conversion, a format or a place as its form has it, which may be half filled in.
import unicode
import ./conversion { Conversion, Effect }
import ./edition { Choice, Edition, Opened, Sort }
import ./ids { Id }
import ./naming { id_to_save }
import ./problem { Problem }
import ./quality { ByQuality, Level, by_quality }
import ./workshop { Format, Place, Workshop }

pub type Record = conversion(Conversion) | format(Format) | place(Place)

pub table Record.sort(self) -> Sort {
  :conversion(_) => :conversion
  :format(_)     => :format
  :place(_)      => :place
}

pub trait RecordDraft {
  // Returns what the form would save, and under which id.
  record_in(self, edition: Edition) -> (Id, Record) fails Problem uses nothing
}

// The form for one of these has nothing but its name.
pub table Named | sort: Sort {
  format        | :format
  place         | :place
}

// A new record has no `opened_on`.
pub data NameDraft { named: Named, opened_on: Opened<Text>? = none, name: Text = "" }

pub fn NameDraft.of(edition: Edition, named: Named, id: Id, name: Str) -> NameDraft {
  NameDraft {
    named,
    opened_on: Opened { choice: edition.choose(named.sort, id), record: name },
    name,
  }
}

pub NameDraft is RecordDraft {
  // What the form doesn't show, such as a format's standing, stays as the archive has it.
  fn record_in(self, edition: Edition) -> (Id, Record) {
    workshop = edition.archive().workshop
    names = names_in(workshop, @named)
    id = id_to_save(edition, @opened_on?.choice, @name, names)
    if @opened_on is some(seen) and not names.has((id, seen.record)) { fail Problem.changed }
    name: Text = unicode.trim(@name)
    match @named {
      :format => (id, :format(Format { ..workshop.formats.get(id) else Format { name }, name }))
      :place => (id, :place(Place { name }))
    }
  }
}

fn names_in(workshop: Workshop, named: Named) -> List<(Id, Text)> {
  match named {
    :format => workshop.formats.map((id, it) => (id, it.name))
    :place => workshop.places.map((id, it) => (id, it.name))
  }
}

// A new conversion has no `opened_on`. Its formats are choices, since an id may come to mean
// another format.
pub data ConversionDraft {
  opened_on: Opened<Conversion>? = none,
  name: Text = "",
  reads: List<Choice> = [],
  writes: Choice? = none,
  effects: ByQuality<Effect> = by_quality(_ => Effect.keep),
  least_resolution: Level = 0,
}

pub fn ConversionDraft.of(edition: Edition, id: Id) -> ConversionDraft {
  record = edition.archive().workshop.conversions[id]
  ConversionDraft {
    opened_on: Opened { choice: edition.choose(:conversion, id), record },
    name: record.name,
    reads: record.reads.map(it => edition.choose(:format, it)),
    writes: record.writes.map(it => edition.choose(:format, it)),
    effects: record.effects,
    least_resolution: record.least_resolution,
  }
}

// Returns a conversion that does as much to a file's qualities, for the form to show.
pub fn ConversionDraft.preview(self) -> Conversion { Conversion { name: "", effects: @effects } }

pub ConversionDraft is RecordDraft {
  fn record_in(self, edition: Edition) -> (Id, Record) {
    conversions = edition.archive().workshop.conversions
    names = conversions.map((id, it) => (id, it.name))
    id = id_to_save(edition, @opened_on?.choice, @name, names)
    if @opened_on is some(seen) and conversions[id] != seen.record { fail Problem.changed }
    if edition.has_lost(@writes) { fail Problem.format_gone }
    conversion = Conversion {
      name: unicode.trim(@name),
      reads: @reads.map(it => edition.find(it) else fail Problem.format_gone),
      writes: edition.find(@writes),
      effects: @effects,
      least_resolution: @least_resolution,
      is_available: @opened_on?.record.is_available else true,
    }

    (id, :conversion(conversion))
  }
}
