// What each owner says at the end. Any of them may turn out to be the one who threw something.
import ../rules/memories { Writer }

pub data Ending { thanks: Text, confession: Text, if_posted: Text, if_sunk: Text }

// `thing` is the name of their piece, such as "garnet ring".
pub fn ending_of(writer: Writer, thing: Str) -> Ending {
  match writer {
    :widow => Ending {
      thanks: "So that is which it was. He would have liked the insects.",
      confession: "You are quite right about the day. That afternoon I found the jeweler's bill "
        + "in his desk, and it was for two. I have no idea who has the other {thing}. I wrote to "
        + "you only because my sister noticed that mine was gone.",
      if_posted: "She wears it to the flower show, where a stranger is wearing its twin. They "
        + "are seen taking tea until the tent comes down, and laughing.",
      if_sunk: "You write that nothing was found. She thanks you for your carelessness, and in "
        + "September she comes out of black.",
    }
    :curate => Ending {
      thanks: "It fetched two shillings for the roof. I shall preach on the caddis.",
      confession: "There was no sneeze, and no bazaar. I saved eleven months for that {thing}, "
        + "and carried it as far as the organist's gate. She was playing, and it was so much "
        + "better than anything I had to say that I walked on to the river.",
      if_posted: "You send it with a note that larvae build at the front. The banns are read in "
        + "October, very fast, by the bridegroom.",
      if_sunk: "With nothing in his pocket, he finds that he can talk to her. He is now allowed "
        + "to turn the pages.",
    }
    :colonel => Ending {
      thanks: "Received. Sound fortifications, those grubs. Commend them.",
      confession: "False report. No excuse. A corporal of mine gave me that {thing} to take home "
        + "to his girl, twenty-six years ago. Never could face her. Thought the river might "
        + "relieve me of the duty. Has not.",
      if_posted: "He takes the early train north. She is a grandmother, and keeps him four "
        + "hours, and wants to hear all of it.",
      if_sunk: "You report it buried with honors. Each evening after that he stops on the "
        + "bridge, and takes off his hat.",
    }
    :teacher => Ending {
      thanks: "Full marks, and neatly set out. The girls now want a tank.",
      confession: "I altered the date, and would keep a girl in for less. It was the evening "
        + "that I should have given Mr. Dunn his answer. A married woman may not keep her "
        + "school, and I have thirty-one pupils. The {thing} was his. I have a good arm.",
      if_posted: "She hands it back to Mr. Dunn herself, and says no in a complete sentence. She "
        + "is headmistress in six years.",
      if_sunk: "Every summer she takes her class to hunt for caddis cases there, and gives a "
        + "prize for the most splendid.",
    }
    :maid => Ending {
      thanks: "It is even nicer than I thought. I have opened it indoors.",
      confession: "I said the wrong evening because I had no leave to be out. Young Mr. Gerald "
        + "gave me the {thing} so that I would not tell, and it is his mother's. If it was found "
        + "in my box I should be taken up for a thief. I did not know what else to do.",
      if_posted: "You send it with a sworn note of how she came by it. She lays both on the "
        + "breakfast tray. Mr. Gerald sails for Canada.",
      if_sunk: "It is never found in anyone's box. You mention that your office needs a clerk, "
        + "and she starts on Monday.",
    }
    :doctor => Ending {
      thanks: "A remarkable reconstruction. I have sent patients home with fewer parts.",
      confession: "The bicycle is innocent. The Harker boy's mother pressed that {thing} on me "
        + "for sitting up five nights with him, and on the sixth I went home to sleep. She would "
        + "not take it back. I could hear it in the drawer.",
      if_posted: "He calls on Mrs. Harker to try once more. She tells him that it was for the "
        + "five nights. He keeps it on his desk.",
      if_sunk: "You tell him that it now houses some young caddis, all doing well. He asks if he "
        + "might look in on them, and sleeps a little better.",
    }
    :actress => Ending {
      thanks: "Worn all summer by the chorus! Two stalls await you, darling.",
      confession: "Caught, and by a grub! There is no Grand Duke. I bought the {thing} myself, "
        + "and had it sent round to the stage door in nine towns. That night I could not bear to "
        + "be surprised by it again. My name is Irene Orrell, and I am from Wigan.",
      if_posted: "It comes to the stage door, with a card in a hand that she doesn't know. The "
        + "company agrees that she has never been so convincing.",
      if_sunk: "That winter a Miss Irene Orrell opens in a Lancashire comedy, in her own voice. "
        + "It runs for two years.",
    }
    :carter => Ending {
      thanks: "It is back in the sock. If you want anything carted, say.",
      confession: "The mare never shied in her life. Mother left the {thing} to me and not to "
        + "our Will, and he has not spoken to me since. Three years. That evening he crossed the "
        + "road to miss me, and I thought, well, then neither of us.",
      if_posted: "He leaves it on his brother's step. It is back on his own by morning. This "
        + "goes on until the day that they meet halfway, at the inn.",
      if_sunk: "Will hears of it, and comes round to call him a fool. It takes until midnight, "
        + "and he stays for breakfast.",
    }
  }
}
