// Town names that were typed with different endings. The page can't know every county, so it may
// have guessed wrong about which of them are one place.
import unicode
import ./address { Address, ending_of }
import ./family { Family }
import ./places { Places, get_together_places, homes_and_events }

// Each of `places` has the spellings that were taken for one place.
pub data Namesakes { key town: Text, places: List<List<Text>> }

// Spellings that have the same ending, as places are matched, are given once, as first typed.
pub fn namesakes_in(family: Family, places: Places) -> List<Namesakes> {
  var by_town = Map<Text, Map<List<Text>, Text>>()
  for name in homes_and_events(family) + get_together_places(family) {
    if name.is_blank() { continue }
    _ = by_town.get_or_insert(Address.of(name).town, Map()).get_or_insert(ending_of(name), name)
  }

  var found = List<Namesakes>()
  for _, by_ending in by_town {
    if by_ending.count((ending, _) => not ending.is_empty()) < 2 { continue }
    spellings = by_ending.values()
    var by_place = Map<Size?, List<Text>>()
    for name in spellings { by_place.get_or_insert(places.find(name), []).push(name) }
    town = unicode.trim(spellings[0].cut(',').0)
    found.push(Namesakes { town, places: by_place.values() })
  }

  found
}
