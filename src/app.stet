// The whole game's state. This module knows nothing about the screen.
import ./kit { Kit }
import ./station { Station }
import ./trip { Trip }

pub data App { station: Station }

pub fn App.new(seed: u32) -> App { App { station: Station(Trip(:nursery_bank, seed, Kit {})) } }
