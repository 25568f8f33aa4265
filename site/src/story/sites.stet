// The expedition's sites, from the easiest to the hardest. Their plans were picked from what the
// generator makes.
import ../rules/lot { Lot, Meaning }

pub data Site {
  name: Text,
  plan: Text,
  meanings: List<Meaning> = [:adjacent, :line, :clusters, :distance],
  advice: Text,
  theory: Theory,
}

pub fn Site.lot(self) -> Lot {
  Lot.from_plan(@plan, @meanings) else panic("A site's plan is misspelled.")
}

// The words that were found at a lot, and what the museum makes of them.
pub data Theory { inscription: Text, title: Text, story: Text }

pub const sites: List<Site> = [
  Site {
    name: "The Lesser Forecourt",
    plan: """
      .  .  A0 .
      .  .  .  .
      .  P3 P4 .
      .  .  .  A4
      """,
    meanings: [:adjacent, :line],
    advice: "Start with the Spear in the corner. It says 4, but how many bays are adjacent to it? "
      + "Cross off what it can’t mean, and then press the sand to mark it.",
    theory: Theory {
      inscription: "CUSTOMERS ONLY",
      title: "Shrine of the Keepers of Custom",
      story: "Only a Customer, or one who upholds the customs, could set foot here. The shrine was "
        + "open at all hours, and offered the faithful a single sausage, which turned for ever "
        + "on a warm altar and was never eaten.",
    },
  },
  Site {
    name: "The Curved Approach",
    plan: """
      .  W2 .  .  A1
      .  .  .  .  .
      A2 W2 .  .  A2
      .  .  .  .  W0
      .  W3 .  A2 .
      """,
    meanings: [:adjacent, :distance],
    advice: "Every site has its own dialect, so forget what the Spear meant last time. Can the "
      + "nearest cone be no steps away?",
    theory: Theory {
      inscription: "DRIVE THRU",
      title: "Oracle of the Two Windows",
      story: "Pilgrims confessed their desires to a box, which repeated them back incorrectly. At "
        + "the first window they gave up their wealth. At the second they were handed a paper "
        + "bag, whose missing item taught them to accept loss.",
    },
  },
  Site {
    name: "The Blue Precinct",
    plan: """
      .  .  .  .  D4
      .  .  .  .  .
      D0 .  P2 .  B2
      P3 .  D0 B2 .
      .  .  .  .  .
      """,
    meanings: [:adjacent, :line, :distance],
    advice: "You needn’t finish the glossary first. Mark what one symbol tells you, and the "
      + "ground may explain the others.",
    theory: Theory {
      inscription: "LOADING ONLY",
      title: "Labyrinth of the Flat Offerings",
      story: "Betrothed couples walked a maze of perfect bedrooms, and came out here carrying a "
        + "wardrobe in two hundred pieces. Those who were still speaking at dusk were "
        + "considered married. Thousands of small hexagonal keys were found, but never the "
        + "door.",
    },
  },
  Site {
    name: "The Painted Terrace",
    plan: """
      .  .  .  .  .
      .  C0 .  C3 W2
      .  .  .  .  .
      C1 C3 .  .  W2
      W1 .  .  W1 .
      """,
    meanings: [:adjacent, :clusters],
    advice: "A second cluster needs a gap between it and the first. Look for a sign that has no "
      + "room for its gaps.",
    theory: Theory {
      inscription: "KISS AND RIDE",
      title: "Wedding Ground of the Commuters",
      story: "The inscription preserves the entire marriage service of the Road Age. Ceremonies "
        + "were limited to five minutes, and the engine was left running. Wear on the surface "
        + "shows that the same couples remarried every weekday.",
    },
  },
  Site {
    name: "The Field of Cages",
    plan: """
      .  .  .  .  B4
      .  W2 .  .  W0
      W5 .  .  .  .
      .  .  P2 .  .
      .  P1 B2 .  .
      """,
    advice: "There are four meanings and only three symbols, so one meaning will go unused.",
    theory: Theory {
      inscription: "RETURN CARTS HERE",
      title: "Place of the Weighing of Souls",
      story: "Each worshipper was lent a wheeled cage, and then left alone with it. There was no "
        + "reward for bringing it back and no punishment for failing to. Scholars agree that "
        + "this was how the afterlife was decided.",
    },
  },
  Site {
    name: "The Outer Plain",
    plan: """
      .  .  D2 .  P3 .
      P2 .  A1 .  .  P5
      .  A2 P1 D1 .  .
      .  .  P2 .  D2 .
      .  D1 .  .  .  .
      A2 A2 .  .  .  P5
      """,
    advice: "Point at a sign, or tap it, and its possible meanings are chalked on the ground.",
    theory: Theory {
      inscription: "LONG STAY",
      title: "Necropolis of the Departed",
      story: "The dead left their vehicles here and were ferried to a building frankly named "
        + "Terminal. There they removed their shoes, surrendered their liquids and rose into "
        + "the sky. Grave goods were limited to twenty-three kilograms.",
    },
  },
  Site {
    name: "The Mirrored Court",
    plan: """
      .  B0 .  .  .  .
      .  B4 .  .  .  .
      W2 .  D3 .  .  C1
      .  B1 .  .  .  .
      .  .  .  .  .  C1
      .  B2 .  D1 .  W3
      """,
    advice: "With four symbols, every meaning is spoken for. Settle three, and the last has no "
      + "choice.",
    theory: Theory {
      inscription: "MEMBERS ONLY",
      title: "Penitentiary of the Endless Road",
      story: "Offenders drove here, fought for the bay nearest the door, and were then made to run "
        + "for an hour on a road that went nowhere. Most sentences began in January. Nearly "
        + "everyone was pardoned by March, though the fines continued.",
    },
  },
  Site {
    name: "The Great Apron",
    plan: """
      .  .  .  .  .  .  .
      C6 C2 .  W1 A0 .  .
      .  .  .  W1 P2 .  .
      .  .  C6 .  .  .  A1
      .  .  A0 .  .  .  .
      .  .  A3 .  C0 .  .
      .  .  .  .  .  P2 C5
      """,
    advice: "Sometimes every meaning that a symbol has left agrees about a bay. Then you can mark "
      + "it without choosing.",
    theory: Theory {
      inscription: "EVENT PARKING $40",
      title: "Feasting Ground of the Tailgate",
      story: "Two clans gathered here in painted skins, and burned meat before the open jaws of "
        + "their vehicles. The enormous bowl that stands nearby has seats for sixty thousand, "
        + "and is thought to have been a place to wait until the traffic cleared.",
    },
  },
  Site {
    name: "The Ordeal Yard",
    plan: """
      B2 A1 B1 D3 D3
      .  .  .  .  .
      .  .  B2 .  .
      D2 A1 .  .  .
      B1 .  .  .  A2
      """,
    advice: "From here on, one sign is not always enough. Press Suppose to try something in "
      + "pencil, follow what a sign demands, and see if another objects.",
    theory: Theory {
      inscription: "STUDENT DRIVER",
      title: "Court of the Backward Dance",
      story: "To come of age, a youth approached the sacred cones slowly and in reverse, since it "
        + "was forbidden to look at them except in a mirror. A priest sat alongside with a "
        + "clipboard. Every cone bears the marks of a passionate embrace.",
    },
  },
  Site {
    name: "The Near Bays",
    plan: """
      W1 .  .  .  .  C0
      W1 .  .  .  .  W2
      .  C1 .  C2 .  .
      .  .  .  D5 .  .
      .  .  .  .  .  D3
      W2 W2 D1 D4 C2 .
      """,
    advice: "A meaning has to suit every sign that bears its symbol. Two that stand close "
      + "together may not both manage it.",
    theory: Theory {
      inscription: "EMPLOYEE OF THE MONTH",
      title: "Seat of the Moon King",
      story: "At each new moon, one laborer was raised above the rest, given the bay nearest the "
        + "temple and shown in a portrait. No reign is known to have lasted beyond thirty-one "
        + "days. Younger visitors may prefer not to ask why.",
    },
  },
  Site {
    name: "The Seventh Stratum",
    plan: """
      C1 .  .  .  .  P3
      .  A4 B2 .  .  C1
      .  .  .  A3 .  .
      .  .  .  .  .  .
      .  .  C2 .  .  A2
      A3 P2 .  .  P2 B0
      """,
    advice: "A distance says two things: no cone is nearer, and at least one is exactly that far.",
    theory: Theory {
      inscription: "ALL LEVELS FULL",
      title: "Summit of the Spiral Ziggurat",
      story: "Seekers climbed in slow circles through seven levels of being, hoping at each to "
        + "find emptiness. Few did. Those who attained it at once forgot where, and wandered "
        + "the tower with one arm raised, pressing a small amulet and listening.",
    },
  },
  Site {
    name: "The Last Lane",
    plan: """
      .  W2 P3 C0 .  .  P3
      .  .  .  .  .  .  .
      .  .  C3 .  .  P7 .
      .  .  .  .  .  B3 C2
      .  .  .  .  B1 .  .
      .  .  .  W2 .  .  B1
      W3 P2 .  W2 .  .  .
      """,
    advice: "Three professors have retired on this site. Take your time.",
    theory: Theory {
      inscription: "TEMPORARY WORKS",
      title: "The Eternal Sanctuary",
      story: "The holiest place of the Road Age. Its cones stood untouched for four hundred years, "
        + "and all who passed slowed to a walk in reverence. No work of any kind was permitted. "
        + "From this site we learn that “temporary” was their word for “everlasting”.",
    },
  },
]
