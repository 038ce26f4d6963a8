// Words the questions that the office has to decide.
import ./family { Departed, Family }

// Returns a question for the office about each death whose day is undecided.
pub fn for_office(families: [Family]) -> List<Text> {
  claim result.size
    == families.sum(family => family.departed.count(person => person.died is :undecided(..)))

  // Each one is about its own person, in the order of the families and then of their records.
  claim result == families.flat_map(family => {
    undecided = family.departed.filter(person => person.died is :undecided(..))
    undecided.map(person => question(family, person))
  })

  var asked = List<Text>()
  for family in families {
    for person in family.departed {
      if person.died is :undecided(..) { asked.push(question(family, person)) }
    }
  }

  asked
}

fn question(family: Family, person: Departed) -> Text {
  // It gives the row, the person and the family, and offers each day that the death may have been.
  claim result.starts_with(
    "departed.csv, row {person.row}: on which day did {person.name}, of {family.label()}, die?"
  )
  claim if person.died is :undecided(first, last) {
    every day in first..=last { result.contains(family.almanac.date_name(day)) }
  }

  choices = family.almanac.possible_dates(person.died).map(date => "  - {date}\n").join("")
  """
    departed.csv, row {person.row}: on which day did {person.name}, of {family.label()}, die?
    {choices}  Fill in the row's time, or else the roj and mah that the office decides on.

    """
}
