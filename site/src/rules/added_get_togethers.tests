// What adding a get-together does to a chain, in ordinary families that get one after another.
import random
import ../helpers { date, died, family_of, kin, today }
import ./calendar { day_of, real_day }
import ./checks { check_get_together }
import ./family { Death, Family, GetTogether }
import ./lives { Lives }
import ./story { Story, is_quick, likely_days }

fn draw_date(edit rng: random.Rng, year: Int) -> Text {
  "{["", "", "about ", "February ", "28 February ", "25 December "][rng.below(6)]}{year}"
}

// Someone is born every few years, back from the child, and few share a town.
fn draw_family(edit rng: random.Rng) -> Family {
  people = List.filled_by(12, at => {
    born = 2017 - at * 11
    fates: List<Death> = [:unknown, died(draw_date(edit rng, born + 40 + rng.below(20)))]
    kin(
      "Guest {at}",
      draw_date(edit rng, born),
      birthplace: "Town {rng.below(12)}",
      moves: if at < 3 { [] } else { [("Town {rng.below(12)}", "{born + 25}")] },
      death: if at < 6 { :living } else { fates[rng.below(2)] },
    )
  })

  family_of(people, "1910", "")
}

fn draw_get_together(edit rng: random.Rng, id: Int) -> GetTogether {
  youngest = rng.below(9)
  GetTogether {
    id,
    name: "Party",
    place: "York",
    when: date(draw_date(edit rng, 2017 - youngest * 11 + rng.below(9))),
    repeat: if rng.below(3) == 0 { :still_going } else { :once },
    guests: List.filled_by(4, at => youngest + at).filter(_ => rng.below(4) > 0),
  }
}

test "adding a get-together never lengthens a chain, or makes the page wait for one" {
  set_time_limit(120s)
  var rng = random.new(1), shortened_count = 0
  for number in 0..400 {
    var family = draw_family(edit rng), fewest = 99, fewest_sure = 99
    for id in 0..15 {
      get_together = draw_get_together(edit rng, id)
      check_get_together(get_together, family, today) catch _ { continue }
      family.get_togethers.push(get_together)
      lives = Lives.of(family, today)
      expect (number, is_quick(family.events[0], lives, 5, today)) == (number, true)
      :told(chain, sure) = Story.of(family.events[0], lives, 5, today) else {
        expect (number, fewest) == (number, 99)
        continue
      }

      (count, sure_count) = (chain.steps.size, sure?.steps.size else 99)
      expect (number, count <= fewest and sure_count <= fewest_sure) == (number, true)
      expect likely_days(chain).all(day => real_day(day) == day)
      if count < fewest and fewest < 99 { shortened_count += 1 }
      (fewest, fewest_sure) = (count, sure_count)
    }
  }

  expect shortened_count > 50
}
