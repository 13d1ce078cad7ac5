// The people on the radio.
import ../rules/atlas { Caller }

// Who they are, what they say when she calls, and what she makes of it years later.
pub data Call { who: Text, says: Text, memory: Text }

pub fn call_to(caller: Caller) -> Call {
  match caller {
    :mother => Call {
      who: "She keeps a receiver on the kitchen shelf.",
      says: "I saw you go over the washing. No, don't explain. Have you got your good socks? Then go as far as you can, and tell me what it's like.",
      memory: "I radioed Mother, who asked about my socks. It took me years to translate that.",
    }
    :benedek => Call {
      who: "He taught you to fly, and knows where the air rises.",
      says: "That's my glider. Well, since you have her, get a pencil. Here is every patch of warm ground from here to the end of the land. And stop looking at your instruments.",
      memory: "I radioed Old Benedek to confess about his glider, and he gave me all the rising air he knew.",
    }
    :tomas => Call {
      who: "He is somewhere below, with the trailer.",
      says: "I'm not following you. I'm only driving the same way, slowly, looking up. You don't have to say anything. Just hold the button down a minute, so I can hear the wind.",
      memory: "I radioed Tomas and said nothing for a whole minute, and he has always agreed with it.",
    }
    :ilka => Call {
      who: "Your sister, who left first.",
      says: "You? You were the one who was going to stay! Oh, I've been so angry with you, and I can't think what for. Wherever it is, get somewhere with a spare room.",
      memory: "I radioed my sister Ilka, and six years of silence turned out to have been about nothing.",
    }
    :stranger => Call {
      who: "Someone is reading the shipping forecast.",
      says: "…westerly, three or four, falling slowly. Hello? Is somebody there? Eight years I've read this out, and nobody has ever said thank you. Say it again.",
      memory: "I thanked a stranger for the shipping forecast, and heard her put down the page.",
    }
  }
}
