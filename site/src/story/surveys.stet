// Surveys are lots that are made up on the spot. A depth and a number always give the same one, so
// its address can be shared.
import ../rules/generator { Recipe }
import ../rules/lot { Meaning }
import ../rules/reasons { Effort }
import ./sites { Theory }

pub const last_survey = 99_999

pub type SurveyNumber = Int where 1 <= it <= last_survey

pub table Depth | title: Str | side: Int | symbols: Size | effort: Effort {
  topsoil       | "Topsoil"  | 5         | 3             | :one_sign
  clay          | "Clay"     | 6         | 4             | :one_sign
  bedrock       | "Bedrock"  | 7         | 4             | :two_signs
}

pub fn Depth.recipe(self) -> Recipe {
  Recipe { side: @side, symbols: @symbols, meanings: Meaning.all, effort: @effort }
}

pub table survey_advice(effort: Effort) -> Str {
  :one_sign  => "One sign at a time is enough here. Begin with zeros, large numbers and cramped corners."
  :two_signs => "At this depth you’ll have to weigh one sign against another. Press Suppose to try something in pencil."
}

pub fn survey_theory(number: SurveyNumber) -> Theory {
  theory = theories[number % theories.size]
  Theory { ..theory, story: "{theory.story} {asides[number % asides.size]}" }
}

const theories: List<Theory> = [
  Theory {
    inscription: "PAY AND DISPLAY",
    title: "Courtship Ground",
    story: "Suitors bought an hour at a time in which to display. What they displayed has not "
      + "survived, but it had to be clearly visible from the front.",
  },
  Theory {
    inscription: "VIOLATORS WILL BE TOWED",
    title: "Place of the Bearing Away",
    story: "Violators, or players of the viola, were so honored that they were never asked to "
      + "drive home. An attendant came for the vehicle, often as a surprise.",
  },
  Theory {
    inscription: "COMPACT ONLY",
    title: "Field of Treaties",
    story: "Solemn compacts were sworn here. The bays were made too narrow for either party to "
      + "open a door, so that nobody could leave until peace was agreed.",
  },
  Theory {
    inscription: "NO IDLING",
    title: "Hall of Moral Instruction",
    story: "The Road Age had a horror of laziness. The idle were brought here and made to sit in "
      + "their vehicles, doing nothing, until they were cured.",
  },
  Theory {
    inscription: "WE VALIDATE",
    title: "House of Consolation",
    story: "Those who doubted their worth could present a small card here, and be told that they "
      + "mattered. The effect lasted for up to two hours, with a purchase.",
  },
  Theory {
    inscription: "CAR WASH",
    title: "Baptistery of the Whirling Spirits",
    story: "The penitent let go of the wheel and was drawn through storm and darkness, beaten by "
      + "shaggy blue gods. Four grades of forgiveness were sold.",
  },
  Theory {
    inscription: "SPEED HUMP",
    title: "Barrow of the Long King",
    story: "A low mound crosses the entrance, covering a ruler who was twenty feet tall and very "
      + "thin. Every driver slowed here, and bowed the head twice.",
  },
  Theory {
    inscription: "PARK AT OWN RISK",
    title: "Arena of the Brave",
    story: "Parking was the most feared of the ancient sports. The Management, a remote and "
      + "indifferent god, is recorded as accepting no responsibility.",
  },
  Theory {
    inscription: "RESERVED",
    title: "Cloister of the Shy",
    story: "A place was set apart for reserved persons, close to the door so that they needn’t "
      + "meet anyone. It shows no wear, and they may have been too shy to come.",
  },
  Theory {
    inscription: "YIELD",
    title: "Altar of the Harvest",
    story: "The Road Age spread its best fields with tar, ruled them into plots, and set up this "
      + "one-word prayer. The crop failed for a hundred years running.",
  },
  Theory {
    inscription: "NO STANDING",
    title: "Floor of the Seated Assembly",
    story: "Nobody was allowed to be taller than a cone. This explains why the people of the "
      + "period went everywhere sitting down.",
  },
  Theory {
    inscription: "ONE WAY",
    title: "Academy of the Single Truth",
    story: "A severe school of philosophy met here. Its rivals, whose motto was ALL WAY, held the "
      + "next corner, where they took turns to speak.",
  },
]

const asides: List<Text> = [
  "A fringe view, that the site was used for storing cars, is no longer taken seriously.",
  "One cone was found on the head of a nearby statue, which is the earliest known coronation.",
  "The dark stain in each bay is a libation of oil.",
  "The cups found here bear names, all misspelled to confuse evil spirits.",
  "Visitors are asked not to wear the cones.",
  "Small fir trees, hung from every mirror, recall a forest that none of them had seen.",
  "Those who stayed longest were given a written blessing, tucked under the wiper.",
]
