// A small spate that was worked out by hand, for the other tests to share. Its storms are on 10 and
// 17 July, so the pond overflows on 11, 12, 18 and 19 July. Every case is from below the mill.
//
//   July       7  8  9 10 11 12 13 14 15 16 17 18 19
//   case A        L  .  G  g  .  B  .  L                  below Toll Bridge
//   case B                    .  B  .  L  .  G  .  .      below Eel Bridge
//   case C     .  L  .  G  .  g                           below Market Bridge
//   case D                 .  p  B  p  L  .               below Market Bridge
//
// G is flood grit, B is brick and L is lint. The small letters are garnets and pearls.
import ./desk { Desk }
import ./evidence { Case, Deposit, Evidence, Question }
import ./game { Game }
import ./memories { Letter }
import ./mystery { certify }
import ./river { Bridge, River }
import ./solver { solve }
import ./story { Story }
import ./weather { Weather }

// The number of the evening that has this date.
pub fn july(date: Int) -> Size { date - 1 }

pub fn spate_evidence() -> Evidence {
  Evidence {
    evenings: 28,
    river: River {
      bridges: [
        Bridge { name: "Abbot's", build: :stone, has_lamp: true },
        Bridge { name: "Swan", build: :timber, has_lamp: false },
        Bridge { name: "Toll", build: :stone, has_lamp: true },
        Bridge { name: "Eel", build: :iron, has_lamp: false },
        Bridge { name: "Market", build: :stone, has_lamp: true },
      ],
      mill: 2,
    },
    weather: Weather { storm: july(10), is_spate: true },
    bands: [:grit, :brick],
    cases: [
      Case { reach: 2, rings: 8 },
      Case { reach: 3, rings: 8 },
      Case { reach: 4, rings: 6 },
      Case { reach: 4, rings: 6 },
    ],
    deposits: [
      Deposit { case: 0, ring: 0, content: :lint },
      Deposit { case: 0, ring: 2, content: :band(:grit) },
      Deposit { case: 0, ring: 3, content: :fragment(:garnets) },
      Deposit { case: 0, ring: 5, content: :band(:brick) },
      Deposit { case: 0, ring: 7, content: :lint },
      Deposit { case: 1, ring: 1, content: :band(:brick) },
      Deposit { case: 1, ring: 3, content: :lint },
      Deposit { case: 1, ring: 5, content: :band(:grit) },
      Deposit { case: 2, ring: 1, content: :lint },
      Deposit { case: 2, ring: 3, content: :band(:grit) },
      Deposit { case: 2, ring: 5, content: :fragment(:garnets) },
      Deposit { case: 3, ring: 1, content: :fragment(:pearls) },
      Deposit { case: 3, ring: 2, content: :band(:brick) },
      Deposit { case: 3, ring: 3, content: :fragment(:pearls) },
      Deposit { case: 3, ring: 4, content: :lint },
    ],
    finds: [:pearls, :garnets],
    letters: [
      Letter {
        writer: :widow,
        look: :color(:red),
        place: :built_of(:timber),
        day: :by_event(:same_evening, :grit),
      },
      Letter {
        writer: :curate,
        look: :form(:beads),
        place: :built_of(:iron),
        day: :by_event(:just_before, :grit),
      },
    ],
  }
}

pub fn spate_truth() -> Story {
  answers: List<(Question, Size)> = [
    (:start(0), july(8)), (:start(1), july(12)), (:start(2), july(7)), (:start(3), july(11)),
    (:night(:grit), july(10)), (:night(:brick), july(13)),
    (:owner(:pearls), 1), (:bridge(:pearls), 3), (:evening(:pearls), july(12)),
    (:owner(:garnets), 0), (:bridge(:garnets), 1), (:evening(:garnets), july(10)),
    (:liar, 1),
  ]
  Story { answers: Map.of(answers, pair => pair) }
}

// A desk on which the first few cases begin on these dates.
pub fn laid_on(dates: [Int]) -> Desk {
  var desk = Desk {}
  for case, date in dates { desk.pins[:start(case)] = july(date) }

  desk
}

pub fn spate_game(take desk: Desk) -> Game {
  mystery = certify(spate_evidence(), spate_truth(), solve(spate_evidence()).reasons)
  Game(Frozen.of(mystery else panic("the sample has one solution")), desk)
}
