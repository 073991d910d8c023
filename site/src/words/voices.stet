// How each owner writes. A letter is its writer's four pieces, with the three memories between
// them.
import ../rules/memories { Writer }

pub data Voice {
  name: Text,
  to_look: Text,
  to_place: Text,
  to_day: Text,
  closing: Text,
  signature: Text,
}

pub fn voice_of(writer: Writer) -> Voice {
  match writer {
    :widow => Voice {
      name: "Widow Ashby",
      to_look: "My late husband gave me so many things that I cannot say which has gone, but I "
        + "recall",
      to_place: "going down through the water. I had stopped for breath on",
      to_day: "where we used to walk. This was",
      closing: "One has little else to do but keep count of the days.",
      signature: "Yours in hope, Honoria Ashby",
    }
    :curate => Voice {
      name: "Rev. Pym",
      to_look: "I was carrying a trinket for the church bazaar, and hardly looked at it. It was",
      to_place: "in a twist of paper. I sneezed on",
      to_day: "and it left me. My diary has a blot",
      closing: "I take that to be the occasion.",
      signature: "Penitently, Aubrey Pym",
    }
    :colonel => Voice {
      name: "Col. Brack",
      to_look: "Lost, one ornament, family. No eye for such things. Call it",
      to_place: "of no great size. Position:",
      to_day: "from which I was observing trout. Time: dusk,",
      closing: "Expect prompt action.",
      signature: "H. Brack, Colonel (retired)",
    }
    :teacher => Voice {
      name: "Miss Larkin",
      to_look: "I tell my girls to observe closely, and am ashamed that I can describe it only as",
      to_place: "which I seldom wore. I was marking sums on",
      to_day: "when I heard the splash. That was",
      closing: "Four out of ten, I think.",
      signature: "Yours faithfully, Edith Larkin",
    }
    :maid => Voice {
      name: "Nan Tuckett",
      to_look: "Please, it was a present and I had only peeped in the box. I saw",
      to_place: "on cotton wool. I went to have a proper look on",
      to_day: "and my hands were all soap. I had my evening off",
      closing: "Do not write to the house.",
      signature: "Respectfully, Nan Tuckett",
    }
    :doctor => Voice {
      name: "Dr. Quill",
      to_look: "A patient paid me in kind, with",
      to_place: "that I never examined. My bicycle threw me on",
      to_day: "and my pockets emptied. The bruise suggests that this happened",
      closing: "The bicycle is recovering.",
      signature: "In haste, J. Quill, M.D.",
    }
    :actress => Voice {
      name: "Mme. Orlova",
      to_look: "Darling, people throw me so many things! This was",
      to_place: "and I adored it. I made a large gesture on",
      to_day: "and off it flew. We played to eleven people",
      closing: "It was that same tragic night.",
      signature: "Ever, ever yours, Irina Orlova",
    }
    :carter => Voice {
      name: "Tom Reddle",
      to_look: "It was Mother's and lived in a sock, so I know it only as",
      to_place: "that she was proud of. The mare shied on",
      to_day: "and over it went. I had a late load",
      closing: "The mare is sorry.",
      signature: "Thos. Reddle, carter",
    }
  }
}
