import ./helpers { season_of }
import ./rules { compile }
import ./season { Penalty, Season }
import ./tiebreak { Row, standings }

// Returns a season that ends in the given order. In "A BC D", B and C are tied.
fn season_ending(order: Str) -> Season {
  var season = season_of(order.replace(" ", ""))
  for points, tier in order.words().list() {
    for letter in tier.chars { season.penalties.push(Penalty { team: "{letter}", points }) }
  }

  season
}

fn table_of(rules: Str, season: Season) -> List<Row> {
  standings(compile("points: win 3, draw 1, loss 0\noverall: points\n{rules}"), season)
}

// Returns each team that has a place, with ? for an uncertain one, as in "A:CL B:CL?EL?".
fn places_of(rules: Str, season: Season) -> Text {
  table_of(rules, season)
    .map(row => (row.team, words_for(row.qualification + row.relegation)))
    .filter(((_, places)) => places != "")
    .map(((team, places)) => "{team}:{places}")
    .join(" ")
}

fn words_for(places: [Place]) -> Text {
  places.map(place => place.competition + if place.is_certain { "" } else { "?" }).join("")
}

const ladder = "top 2: CL\ntop 1: EL\nbottom 1: Down\nbottom 1: Playoff"

test "each line takes the next teams from its end of the table" {
  expect places_of(ladder, season_ending("F E D C B A")) == "F:CL E:CL D:EL B:Playoff A:Down"
}

test "a tie that's all inside one line leaves its places certain" {
  expect places_of("top 1: CL\ntop 1: CL\ntop 1: EL", season_ending("AB C D")) == "A:CL B:CL C:EL"
}

test "a tie across a line is left open, and the teams around it aren't" {
  expect places_of(ladder, season_ending("A BC D EF"))
    == "A:CL B:CL?EL? C:CL?EL? E:Down?Playoff? F:Down?Playoff?"
  expect places_of("top 2: CL", season_ending("A BC D")) == "A:CL B:CL? C:CL?"
}

test "there may be more places than teams" {
  expect places_of("top 65535: CL\ntop 1: EL", season_ending("A BC")) == "A:CL B:CL C:CL"
  expect places_of(ladder, season_ending("")) == ""
}
