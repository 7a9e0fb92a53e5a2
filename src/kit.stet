// The equipment that funding buys, and what it does for the boat.
import ./boat { Knots, propeller_noise }
import ./geometry { ticks_per_minute }

pub const top_grade = 2

pub type Grade = Int where 0 <= it <= top_grade

// `price` is that of the first upgrade, and the second costs twice as much.
pub table Gear | title: Str    | benefit: Str                 | price: Int {
  hydrophones  | "Hydrophones" | "bearings a quarter sharper" | 2500
  propeller    | "Propeller"   | "4 dB quieter"               | 3000
  battery      | "Battery"     | "30 more minutes below"      | 2000
}

pub data Kit { hydrophones: Grade = 0, propeller: Grade = 0, battery: Grade = 0 }

pub fn Kit.grade(self, gear: Gear) -> Grade {
  match gear {
    :hydrophones => @hydrophones
    :propeller => @propeller
    :battery => @battery
  }
}

pub fn Kit.blur(self) -> F64 { 0.75.powi(@hydrophones) }

pub fn Kit.quieting(self) -> Int { 4 * @propeller }

pub proof fn each_propeller_is_4_db_quieter(kit: Kit, better: Kit, knots: Knots) {
  require better.propeller == kit.propeller + 1

  claim {
    saved = propeller_noise(knots, kit.quieting()) - propeller_noise(knots, better.quieting())
    (saved - 4.0).abs() <= 1e-9
  }
}

pub fn Kit.trip_ticks(self) -> Size { (180 + 30 * @battery) * ticks_per_minute }
