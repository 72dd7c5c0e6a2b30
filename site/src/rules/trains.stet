// The timetable, which follows from a bridge's number.
import random

pub table Service | label: Str   | cars: Size | car_tonnes: Int {
  local           | "Local"      | 2          | 30
  goods           | "Goods"      | 5          | 42
  express         | "Express"    | 4          | 38
  coal            | "Coal train" | 7          | 56
}

// `vehicles` has each one's weight in tonnes, starting with the engine.
pub data Train { service: Service, vehicles: List<Int> }

const engine_tonnes = 80

// Traffic grows, and by this train every weight has doubled.
const doubling_train = 200

// The services take turns, so any four trains in a row include the heaviest kind.
pub fn numbered(seed: Int, number: Int) -> Train {
  service = Service.all[number % Service.all.size]
  var rng = random.new(i128(seed) * 2_000_003 + number)
  var vehicles: List<Int> = [engine_tonnes]
  for _ in 0..service.cars { vehicles.push(service.car_tonnes - 4 + rng.below(9)) }

  Train { service, vehicles: vehicles.map(tonnes => tonnes + tonnes * number / doubling_train) }
}

pub fn first_coal_train(seed: Int) -> Train { numbered(seed, Int(Service.coal)) }

pub fn Train.tonnes(self) -> Int { @vehicles.sum() }

test "the services take turns" (seed: u16) {
  services = List.filled_by(5, number => numbered(seed, number).service)
  expect services == [:local, :goods, :express, :coal, :local]
}

test "trains get heavier" (seed: u16) {
  expect [0, 100, 200].map(number => numbered(seed, number).vehicles[0]) == [80, 120, 160]
}
