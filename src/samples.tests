// Small depots and vans for the tests.
import time
import ./comparison
import ./judging { Goal }
import ./kits { Kit, Limits, Refit }
import ./records { Job, Kilograms, Money, Part, Quantity, Records, Value, Week, Weight }

// Each item of `units` is one unit of that part. Week 0 starts on Monday 2026-03-02.
fn job(week: Int, units: [Int]) -> Job {
  var needs = Map<Size, Quantity>()
  for part in units { needs[part] = (needs.get(part) else 0) + 1 }
  Job { id: "job", date: time.Date.from_day_number(20_514 + 7 * week), needs }
}

// Each letter is one unit of a part, where a is the first part. A space comes between jobs, and a
// bar between weeks. So "aab c|c" is a week of two jobs and then a week of one.
pub fn weeks(text: Str) -> List<Week> {
  var all = List<Week>()
  for week in text.split('|') {
    jobs =
      week.words().map(letters => job(all.size, letters.bytes.map(letter => Int(letter - 'a'))))
    all.push(Week { jobs })
  }

  all
}

// A depot whose parts a to f each weigh 1 kg and are worth 1.
pub fn depot(jobs: Str) -> Records {
  parts = "abcdef".char_list()
    .map(letter => Part { code: "{letter}", name: "", weight: 1, value: 1, required: 0 })
  Records { parts, weeks: weeks(jobs) }
}

// Limits for such a depot that allow this many units.
pub fn room_for(units: u8) -> Limits {
  Limits { weight: Kilograms.units(1000 * Int(units)), value: 1000 }
}

pub fn goal_for(units: u8, refit: Refit? = none) -> Goal { Goal { limits: room_for(units), refit } }

pub fn new_part(code: Str, weight: Weight, value: Value) -> Part {
  Part { code, name: "", weight, value, required: 0 }
}

// The new kit, with the default tries.
pub fn stock_list(records: Records, limits: Limits) -> List<Text> {
  var list = List<Text>()
  for at, count in comparison.compare(records, limits, 300_000).chosen.kit {
    if count > 0 { list.push("{count} x {records.parts[at].code}") }
  }

  list
}

pub type Few = Int where 0 <= it <= 3
pub type Spare = Int where 0 <= it <= 12
pub data SmallPart { grams: Few, cents: Few, is_required: Bool }
pub type SmallJob = List<Few> where it.size <= 4
pub type SmallWeek = List<SmallJob> where 1 <= it.size <= 4
pub type SmallWeeks = List<SmallWeek> where it.size <= 4

// A generated depot, with so few parts that its jobs compete for them. Its safety items always fit.
// `stock_limits` says how far each part's max_stock is above its required number.
pub data SmallDepot {
  parts: [SmallPart; 4],
  weeks: SmallWeeks,
  spare_grams: Spare,
  spare_cents: Spare,
  stock_limits: [Few?; 4]?,
}

pub fn SmallDepot.records(self) -> Records {
  var records = Records { parts: [], weeks: [] }
  for at, part in @parts {
    required = if part.is_required { 1 } else { 0 }
    records.parts.push(Part {
      code: "{Char(u8(97 + at))}",
      name: "",
      weight: Kilograms.units(part.grams),
      value: Money.units(part.cents),
      required,
      max_stock: if @stock_limits is some(all) and all[at] is some(more) {
        required + more
      } else {
        none
      },
    })
  }

  for week in @weeks {
    records.weeks.push(Week {
      jobs: week.map(units => job(records.weeks.size, units.map(part => Int(part)))),
    })
  }

  records
}

pub fn SmallDepot.limits(self) -> Limits {
  required = @parts.filter(part => part.is_required)
  Limits {
    weight: Kilograms.units(required.sum(part => part.grams) + @spare_grams),
    value: Money.units(required.sum(part => part.cents) + @spare_cents),
  }
}

pub fn SmallDepot.goal(self, refit: Refit? = none) -> Goal { Goal { limits: @limits(), refit } }

// A generated van for a small depot. Its budget, if it has one, covers the missing safety items.
pub data SmallVan { stock: [Few; 4], spare_spend: Spare? }

pub fn SmallVan.refit(self, parts: [Part]) -> Refit {
  stock: Kit = List.filled_by(4, part => @stock[part])
  safety = kits.spend(parts, stock, kits.safety_kit(parts))
  Refit { stock, max_spend: @spare_spend.map(cents => Money.units(safety.units + cents)) }
}
