// Plans a stem with a rotten butt, for a mill that buys one kind of log.
import /bucking { Defect, Grade, Job, Measurement, Offer, PriceList, Stem }

fn main() {
  stem = Stem.new(
    [Measurement { at: 0, diameter: 420 }, Measurement { at: 9500, diameter: 250 }],
    [Defect { from: 0, to: 1000, best_grade: none }],
  )

  offers: List<Offer> = [Offer { length: 4000, price: 100 }]
  saw = Grade { name: "saw", min_diameter: 250, pricing: :per_cubic_meter, offers }
  plan = bucking.plan(Job { stem, prices: PriceList.new([saw]), kerf: 8, trim: 100 })
  for log in plan.logs {
    Console.print("{log.grade}, {log.from} to {log.to} mm: {log.value}")
  }
}
