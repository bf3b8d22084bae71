// Reads the command's two JSON files. An unknown field is refused, since a misspelled "defects"
// would otherwise pass a rotten stem as sound.
import json { Json }
import /bucking { Defect, Grade, Measurement, Position, PriceList, Stem }

data PriceFile { grades: List<Grade> }
data StemFile { measurements: List<Measurement>, defects: List<DefectEntry> = [] }

// The grade may be null but not left out, so that forgetting it doesn't send good wood to waste.
data DefectEntry { from: Position, to: Position, best_grade: Text?? }
  where best_grade is not none, "needs a best_grade, or null if it permits none"

PriceFile is Json
StemFile is Json

DefectEntry is Json {
  from as "from_mm"
  to as "to_mm"
}

pub fn read_prices(contents: [u8]) -> PriceList {
  PriceList.new(json.decode_strict<PriceFile>(contents).grades)
}

pub fn read_stem(contents: [u8]) -> Stem {
  file = json.decode_strict<StemFile>(contents)
  defects = file.defects.map(entry => Defect {
    from: entry.from,
    to: entry.to,
    best_grade: entry.best_grade else panic("an entry's `where` asks for one"),
  })

  Stem.new(file.measurements, defects)
}
