// The equipment that funding buys, and what it does for the boat.
import ./geometry { ticks_per_minute }

pub const top_grade = 2

pub type Grade = Int where 0 <= it <= top_grade

// `price` is that of the first upgrade, and the second costs twice as much.
pub table Gear | title: Str    | benefit: Str                 | price: Int {
  hydrophones  | "Hydrophones" | "bearings a quarter sharper" | 2500
  propeller    | "Propeller"   | "4 dB quieter"               | 3000
  battery      | "Battery"     | "30 more minutes below"      | 2000
}

pub data Kit { hydrophones: Grade = 0, propeller: Grade = 0, battery: Grade = 0 }

pub fn Kit.grade(self, gear: Gear) -> Grade {
  match gear {
    :hydrophones => @hydrophones
    :propeller => @propeller
    :battery => @battery
  }
}

pub fn Kit.blur(self) -> F64 { 0.75.powi(@hydrophones) }

pub fn Kit.quieting(self) -> Int { 4 * @propeller }

pub fn Kit.trip_ticks(self) -> Size { (180 + 30 * @battery) * ticks_per_minute }
