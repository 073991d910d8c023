// A small mystery that was worked out by hand, for the other tests to share.
//
//   night         0  1  2  3  4  5  6  7  8  9
//   case 0              .  g  G  g  .               below bridge 0, above the mill
//   case 1           p  .  p  G  .  W               below bridge 1
//   case 2                       .  W  L  c  .      below bridge 2
//
// G is flood grit, W is cut weed and L is lint. The small letters are garnets, pearls and coral.
import ./desk { Desk }
import ./evidence { Case, Deposit, Evidence, Question }
import ./game { Game }
import ./memories { Letter }
import ./mystery { certify }
import ./river { Bridge, River }
import ./solver { solve }
import ./story { Story }
import ./weather { Weather }

pub fn sample_evidence() -> Evidence {
  Evidence {
    evenings: 10,
    river: River {
      bridges: [
        Bridge { name: "High", build: :stone, has_lamp: true },
        Bridge { name: "Mill", build: :timber, has_lamp: true },
        Bridge { name: "Low", build: :iron, has_lamp: false },
      ],
      mill: 1,
    },
    weather: Weather { storm: 4 },
    bands: [:grit, :weed],
    cases: [Case { reach: 0, rings: 5 }, Case { reach: 1, rings: 6 }, Case { reach: 2, rings: 5 }],
    deposits: [
      Deposit { case: 0, ring: 1, content: :fragment(:garnets) },
      Deposit { case: 0, ring: 2, content: :band(:grit) },
      Deposit { case: 0, ring: 3, content: :fragment(:garnets) },
      Deposit { case: 1, ring: 0, content: :fragment(:pearls) },
      Deposit { case: 1, ring: 2, content: :fragment(:pearls) },
      Deposit { case: 1, ring: 3, content: :band(:grit) },
      Deposit { case: 1, ring: 5, content: :band(:weed) },
      Deposit { case: 2, ring: 1, content: :band(:weed) },
      Deposit { case: 2, ring: 2, content: :lint },
      Deposit { case: 2, ring: 3, content: :fragment(:coral) },
    ],
    finds: [:pearls, :coral, :garnets],
    letters: [
      Letter {
        writer: :widow,
        look: :form(:beads),
        place: :lamp(true),
        day: :by_event(:same_evening, :weed),
      },
      Letter {
        writer: :curate,
        look: :color(:red),
        place: :built_of(:stone),
        day: :by_calendar(:weekday(:sunday)),
      },
      Letter {
        writer: :maid,
        look: :form(:beads),
        place: :above_mill(false),
        day: :by_event(:before, :grit),
      },
    ],
  }
}

pub fn sample_truth() -> Story {
  answers: List<(Question, Size)> = [
    (:start(0), 2), (:start(1), 1), (:start(2), 5),
    (:night(:grit), 4), (:night(:weed), 6),
    (:owner(:pearls), 2), (:bridge(:pearls), 1), (:evening(:pearls), 1),
    (:owner(:coral), 0), (:bridge(:coral), 1), (:evening(:coral), 6),
    (:owner(:garnets), 1), (:bridge(:garnets), 0), (:evening(:garnets), 3),
    (:liar, 1),
  ]
  Story { answers: Map.of(answers, pair => pair) }
}

pub fn sample_game(take desk: Desk = Desk {}) -> Game {
  mystery = certify(sample_evidence(), sample_truth(), solve(sample_evidence()).reasons)
  Game(Frozen.of(mystery else panic("the sample has one solution")), desk)
}
