// Posted seasons seldom have a tie that's settled deep in the scores, so this makes many.
import ../plain
import ../ranking { Contender }
import ../scorecards { Score, Scorecard }

type Place = Int where 1 <= it <= 3

// Any race may be the dropped one, or none, as when penalties can't be discarded.
type Dropped = Int where 0 <= it <= 5
data Card { places: [Place; 5], dropped: Dropped }

fn Card.contender(self, sailor: Str) -> Contender {
  scores = List.filled_by(5, i => Score {
    status: :finished,
    boat: none,
    points: Points(@places[i]),
    is_discardable: true,
  })

  total = scores.sum(score => score.points)
  net = total - Points(@places.get(@dropped) else 0)
  Contender(sailor, Scorecard {
    scores,
    dropped: List.filled_by(5, i => i == @dropped),
    total,
    net,
  })
}

fn plain_line(contender: Contender) -> plain.Line {
  (id, card) = (contender.sailor, contender.card)
  scores = List.filled_by(5, i => plain.Score {
    points: plain.Hundredths.units(card.scores[i].points.units),
    status: "finished",
    boat: none,
    is_discardable: true,
    is_dropped: card.dropped[i],
  })

  net = plain.Hundredths.units(card.net.units)
  plain.Line { rank: 0, sailor: plain.Named { id, name: "Sailor {id}" }, net, total: 0, scores }
}

type RaceNumber = Int where 1 <= it <= 5

test "an explanation names the right sailors, race and scores" (
  cards: [Card; 12],
  numbers: [RaceNumber; 5],
) {
  races = List.filled_by(5, i => Named { id: "{i}", name: "Race {numbers[i]}" })
  heats = races.map(race => plain.Heat {
    id: race.id,
    name: race.name,
    start: Moment.epoch(),
    ratings: [],
  })

  lines = ranking.rank(List.filled_by(12, i => cards[i].contender("{i}")))
  for i, line in lines {
    tiebreak = line.tiebreak else continue
    (ahead, behind) = (plain_line(lines[i - 1].contender), plain_line(line.contender))
    shown = view(
      tiebreak,
      Named { id: ahead.sailor.id, name: ahead.sailor.name },
      Named { id: behind.sailor.id, name: behind.sailor.name },
      line.contender.card.net,
      race_labels(races.map(race => race.name)),
    )
    expect json.decode<plain.Tiebreak>(json.encode(shown)) == plain.tiebreak(ahead, behind, heats)
  }
}
