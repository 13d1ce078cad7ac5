// The twelve lives, in the words of her memoir.
//
// No place is ever named here. An @ stands for the village, or in `inspired` for the sight, and
// only a Line can fill it in.
import ../rules/atlas { Caller, Sight, Village }

pub data Work { title: Text, words: Text }

pub data Tale {
  // What the map calls it until she has seen it.
  rumor: Text,
  // How she arrives, before and after a time of day, which is an hour and a minute.
  late_from: (Int, Int),
  early: Text,
  late: Text,
  // What she does there, without and with having seen one sight.
  muse: Sight,
  plain: Work,
  inspired: Work,
  // Whom she has, without and with having radioed one person.
  confidant: Caller,
  alone: Text,
  together: Text,
  // What she writes if she loses it, having seen the village or not.
  lament: Text,
  nameless_lament: Text,
}

pub fn tale_of(village: Village) -> Tale {
  match village {
    :alder_end => Tale {
      rumor: "Somewhere with a shop",
      late_from: (15, 0),
      early: "I was back in @ before anyone had found my note, and I put it in the stove.",
      late: "By the time I came back to @ they had all read my note, and we had to be honest with each other ever after.",
      muse: :horses,
      plain: Work {
        title: "Keeper of the shop",
        words: "I took over the shop, and knew what everyone wanted before the bell had stopped.",
      },
      inspired: Work {
        title: "The one who opens gates",
        words: "I had seen @, so I sold the shop, bought the common and took down every fence.",
      },
      confidant: :mother,
      alone: "Mother never asked where I had meant to go, and I never found the day to tell her.",
      together: "Mother had heard me say it aloud, and on Sundays she came up with me, holding her hat.",
      lament: "There was a moment when I could no longer have turned back to @, and I was looking the other way.",
      nameless_lament: "Home went out of reach without my once looking down at it.",
    }
    :weir => Tale {
      rumor: "Somewhere with a mill wheel",
      late_from: (15, 15),
      early: "I landed at @ with the wheel still turning, and was handed a sack before I was asked my name.",
      late: "The wheel had stopped when I landed at @, and in that quiet the miller offered me the loft.",
      muse: :wedding,
      plain: Work {
        title: "Miller",
        words: "I ground other people's summers into flour, and went white long before I was old.",
      },
      inspired: Work {
        title: "Baker of tall cakes",
        words: "I had seen @ from above, all that white going down a lane, and I baked for every bride in the valley.",
      },
      confidant: :benedek,
      alone: "The glider hung in the rafters, and swallows raised nineteen generations in her.",
      together: "Old Benedek came to fetch his glider back, sat down by the millrace, and stayed eleven years.",
      lament: "In @ I would have slept all my life to the sound of water, and never heard it.",
      nameless_lament: "Some nights I wake because a wheel has stopped, though I have never lived near one.",
    }
    :saint_orrin => Tale {
      rumor: "Somewhere with bells",
      late_from: (15, 30),
      early: "They were pouring bronze when I reached @, and nobody looked up, which I liked.",
      late: "I came down at @ between two prayers, and the sisters took me for an answer.",
      muse: :steeple,
      plain: Work {
        title: "Tuner of bells",
        words: "I learned to tune bells, which is done by taking away, and can't be undone.",
      },
      inspired: Work {
        title: "Diver for a lost bell",
        words: "I could not forget @. It took nine summers to raise its bell, and it still rang true.",
      },
      confidant: :mother,
      alone: "I kept the silence there so well that I forgot to write home.",
      together: "Every year on her birthday I rang a quarter hour early, and Mother listened down the telephone.",
      lament: "They cast a bell in @ that autumn, and it is very slightly flat for want of me.",
      nameless_lament: "There is a note that I have listened for in every bell, and I think I was meant to make it.",
    }
    :damson => Tale {
      rumor: "Somewhere with orchards",
      late_from: (15, 45),
      early: "The pickers were still up their ladders in @, so I landed among people at my own height.",
      late: "I landed in @ after the picking, when the long table was laid, and someone had miscounted the chairs by one.",
      muse: :wedding,
      plain: Work {
        title: "Grower of plums",
        words: "I grafted plums, and planted a slope that won't be at its best until I'm dead.",
      },
      inspired: Work {
        title: "Matchmaker",
        words: "Having seen @ from the air, I knew how small the distances between people are. I made forty matches, and thirty held.",
      },
      confidant: :tomas,
      alone: "I lived alone at the end of a row, and was happier than people liked.",
      together: "Tomas arrived with the trailer at dusk. We never did get round to loading it.",
      lament: "I have never since eaten a plum without thinking that it would have been better in @.",
      nameless_lament: "Each September my hands expect to be stained, and I don't know with what.",
    }
    :high_teasel => Tale {
      rumor: "Somewhere with sheep",
      late_from: (16, 15),
      early: "The flocks were still on the tops when I slid into @, and I walked down with them like one more ewe.",
      late: "Cloud closed the pass behind me at @, and it was spring before I thought of leaving.",
      muse: :stones,
      plain: Work {
        title: "Shepherd",
        words: "I kept three hundred sheep, and could tell you what each of them was worried about.",
      },
      inspired: Work {
        title: "Astronomer",
        words: "I had noticed from above what @ was pointing at, and I spent thirty winters proving it.",
      },
      confidant: :benedek,
      alone: "I spoke so seldom that my opinions were thought to be very good.",
      together: "Old Benedek and I swapped the weather every night at nine, until the night I gave him mine twice.",
      lament: "It is snowing now in @, I expect, on a roof that I would have mended.",
      nameless_lament: "I have always owned a thicker coat than I have any use for.",
    }
    :reedwater => Tale {
      rumor: "Somewhere with punts",
      late_from: (16, 30),
      early: "I put down at @ in full sun, and children in punts towed me in like a swan.",
      late: "Mist was rising at @, and I landed by the sound of frogs.",
      muse: :steeple,
      plain: Work {
        title: "Thatcher",
        words: "I cut reed in winter and laid it in summer, and kept a whole parish dry.",
      },
      inspired: Work {
        title: "Ferrywoman",
        words: "I rowed the old people out over @, and held the boat still while they pointed down at their lives.",
      },
      confidant: :ilka,
      alone: "A pair of storks took my chimney, and I went without a fire for them until May.",
      together: "Ilka came for a weekend, with all of her luggage. We have been arguing happily ever since.",
      lament: "There is a house on stilts in @ with its ladder down.",
      nameless_lament: "I sometimes step into a room carefully, as if it might be a boat.",
    }
    :nine_points => Tale {
      rumor: "Somewhere with trains",
      late_from: (16, 45),
      early: "I reached @ ahead of the express, and watched it leave without wanting to be on it.",
      late: "I missed the last train out of @, which is how everyone there had come to stay.",
      muse: :circus,
      plain: Work {
        title: "Signalwoman",
        words: "I worked the signal box, and sent other people safely to everywhere else.",
      },
      inspired: Work {
        title: "Keeper of lost property",
        words: "I knew @ again when it came through on flatcars. It left me a llama, and so I began the lost property office.",
      },
      confidant: :tomas,
      alone: "I waved to the same driver for twenty-six years, and we never spoiled it.",
      together: "Tomas changed trains there once a month, and each time chose a worse connection.",
      lament: "From @ I could have gone anywhere, and I would have so enjoyed not going.",
      nameless_lament: "I know the times of certain trains that I have never had to catch.",
    }
    :honeyford => Tale {
      rumor: "Somewhere with bees",
      late_from: (17, 0),
      early: "The bees were still flying at @, and they let me land as one of their larger relations.",
      late: "The hives were shut for the night at @, and a widow was going along them, telling them the news. She added me.",
      muse: :fire,
      plain: Work {
        title: "Beekeeper",
        words: "I kept bees, and learned to move as though nothing had ever been urgent.",
      },
      inspired: Work {
        title: "Sower of heather",
        words: "I had seen @, and how far it ran. I sowed that black ground again by hand, and the honey tasted faintly of smoke.",
      },
      confidant: :mother,
      alone: "I sent a jar home every year with no letter, and the jar came back washed.",
      together: "Mother moved into the room over the honey house, and told the bees what they were doing wrong.",
      lament: "Somebody else has been stung in @, all these years, in my place.",
      nameless_lament: "When there is a death I feel that I should go and tell the bees, and I have no bees.",
    }
    :ochre => Tale {
      rumor: "Somewhere with red clay",
      late_from: (17, 15),
      early: "They were loading the kiln when I landed at @, and there was room for one small thing of mine.",
      late: "I found @ by the glow of its kiln, and sat up all night with the stokers.",
      muse: :horses,
      plain: Work {
        title: "Potter",
        words: "I threw plain bowls, some forty thousand, and near the end a good one.",
      },
      inspired: Work {
        title: "Painter of jars",
        words: "All my life I painted @ round the bellies of jars, so that they never had to stop running.",
      },
      confidant: :ilka,
      alone: "I married a quiet man with red hands, and our sheets were never white again.",
      together: "Ilka kept the books and sold my failures as a style. We bought the hill.",
      lament: "The cup that would have fitted my hand is still in the ground at @.",
      nameless_lament: "No cup has ever quite fitted my hand.",
    }
    :vesper => Tale {
      rumor: "Somewhere with a cinema",
      late_from: (17, 30),
      early: "I landed at @ while they were putting out the chairs, and was given the end of a bedsheet to hold.",
      late: "I came into @ so late that my shadow crossed the picture, and the whole square applauded.",
      muse: :circus,
      plain: Work {
        title: "Projectionist",
        words: "I ran the open-air cinema, and saw every great kiss from behind, through a small window.",
      },
      inspired: Work {
        title: "Wire walker",
        words: "After @ I could not stay on the ground. I strung a wire across the square, and crossed it nightly until I was sixty.",
      },
      confidant: :tomas,
      alone: "I was in love several times, mostly in summer, and remember all of the plots.",
      together: "One night Tomas was in the back row. He had seen it before, he said, but hoped that it might end differently.",
      lament: "They are showing something in the square at @ tonight, and I would have cried at it.",
      nameless_lament: "At dusk I always feel that something is about to start, somewhere, without me.",
    }
    :saltry => Tale {
      rumor: "Somewhere with salt",
      late_from: (18, 0),
      early: "The pans were so bright at @ that I landed with my eyes shut.",
      late: "The pans at @ had turned pink with the evening, and I landed in the middle of the sky.",
      muse: :whale,
      plain: Work {
        title: "Raker of salt",
        words: "I raked salt, and came to admire what is left when everything else has gone.",
      },
      inspired: Work {
        title: "Builder of boats",
        words: "I had seen @ and wanted to be introduced. I built a boat out of the glider, and then others, for money.",
      },
      confidant: :stranger,
      alone: "Each August I counted the storks out over the water, and each April, fewer, in.",
      together: "I knew the stranger by her voice, in the queue for bread. Her name was Noor, and it still is.",
      lament: "Everything that I have eaten since has needed a little of @.",
      nameless_lament: "I salt my food before I taste it, as if remembering something.",
    }
    :farthing_light => Tale {
      rumor: "Somewhere with a lamp",
      late_from: (18, 0),
      early: "I reached @ with daylight to spare, and walked to the end of the land to be sure of it.",
      late: "They lit the lamp at @ early, for me, and I came in down the beam.",
      muse: :whale,
      plain: Work {
        title: "Lighthouse keeper",
        words: "I kept the light, and was useful every night to people I never met.",
      },
      inspired: Work {
        title: "Listener to the deep",
        words: "Because of @ I let a microphone down from the rocks, and I have forty years of someone singing.",
      },
      confidant: :stranger,
      alone: "I had a hundred and twelve stairs and a cat, and it was very nearly enough.",
      together: "The stranger read the shipping forecast, and I answered it. In the third year she came to see the weather for herself.",
      lament: "I still count between flashes of lightning as though they were @, and meant for me.",
      nameless_lament: "I leave a lamp on in the upstairs window, and could not tell you for what ships.",
    }
  }
}
