// A made-up family to explore. Apart from the canoe race, its events really happened.
import json
import ./family { Family }

const file: Str = embed "invented.json"

pub const invented_family = json.try_decode<Family>(file) else panic("invented.json can't be read")
