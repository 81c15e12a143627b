// A demanding user of the package, for a script to release. Its items can't be copied or
// compared, its keys are records, and its claims make Stet prove ours again for those types.

must only panic explicitly

import leash { Limits, Meter, Released, Shuffler }

unique type Parcel { kilograms: F64 }
data Customer { shop: Text, number: Int }
type Depot = Shuffler<Parcel, Customer>

spec fn is_on_time(released: Released<Parcel>, limits: Limits) -> Bool {
  released.from - limits.earlier <= released.to <= released.from + limits.later
}

fn receive(edit depot: Depot, take parcel: Parcel, take customer: Customer) -> Released<Parcel>? {
  claim if result is some(released) { is_on_time(released, depot.limits) }

  depot.push(parcel, customer)
}

fn dispatch(edit depot: Depot) -> Released<Parcel>? {
  claim if result is some(released) { is_on_time(released, depot.limits) }
  claim never panics

  depot.pop()
}

fn collect(edit depot: Depot, customer: Customer) -> Released<Parcel>? {
  claim if result is some(released) { is_on_time(released, depot.limits) }
  claim (result is not none) == (old depot).holds_key(customer)
  claim never panics

  depot.pop(customer)
}

fn deliver(released: Released<Parcel>, edit meter: Meter) {
  claim if succeeds { meter.items == old meter.items + 1 }

  meter.record(released.from)
}

fn main() {
  var depot = Depot.new(Limits { earlier: 5, later: 20 }, seed: 7), meter = Meter()
  for number in 0..100 {
    customer = Customer { shop: "north", number: number % 7 }
    released = receive(edit depot, Parcel { kilograms: 1.5 }, customer) else continue
    deliver(released, edit meter)
  }

  regular = Customer { shop: "north", number: 1 }
  while collect(edit depot, regular) is some(released) { deliver(released, edit meter) }
  while dispatch(edit depot) is some(released) { deliver(released, edit meter) }
  Console.print("{meter.items} parcels delivered")
}
