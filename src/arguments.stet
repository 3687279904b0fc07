// Reads the text of a command's arguments, and says what's wrong with one that can't be used.
import csv
import ./failure { Failure, bad_input, out_of_range, result_out_of_range }
import ./figures
import ./gel_list { GelList }
import ./light
import ./plan
import ./sheet
import ./stack { Gel }
import ./temperature { InRange, Kelvin, LampKelvin }

pub fn read_target(text: Str) -> Kelvin { temperature.read_kelvin(text) else fail not_kelvin(text) }

// If the temperature is only part of an argument, a message about watts quotes the whole one.
pub fn read_lamp_temperature(text: Str, part_of: Str? = none) -> LampKelvin {
  temperature.read_lamp_kelvin(text) catch mistake {
    match mistake {
      :watts => fail given_as_watts(part_of else text)
      :not_kelvin => fail not_kelvin(text)
    }
  }
}

fn not_kelvin(text: Str) -> Failure {
  bad_input("\"{text}\" isn't a temperature in whole kelvin, such as 3200")
}

fn given_as_watts(argument: Str) -> Failure {
  message = "\"{argument}\" is below {figures.kelvin(temperature.lowest_lamp_kelvin)}. "
    + "A lamp is given by its color temperature in kelvin, not by its watts."
  Failure { problem: :watts, message }
}

pub fn find_gels(list: GelList, names: [Text]) -> List<Gel> {
  names.map(name => list.find(name) else fail bad_input("\"{name}\" isn't in the gel list"))
}

// Each is NAME=KELVIN, or just KELVIN, and is then named by its position.
pub fn read_named_lamps(texts: [Text]) -> List<plan.Lamp> {
  var lamps = List<plan.Lamp>()
  for at, text in texts {
    if is_mistyped_option(text) { fail bad_input("unknown option {text.cut('=').0}") }

    (name, kelvin) = match text.cut_last('=') {
      (before, some(after)) => (Text(before), after)
      (_, none) => ("{at + 1}", text[..])
    }

    if name.is_empty() { fail bad_input("\"{text}\" has no name before its =") }
    lamps.push(plan.Lamp { name, kelvin: read_lamp_temperature(kelvin, part_of: text) })
  }

  lamps
}

// cli.AnyText takes --target=3200 as an operand, which would be a lamp of 3,200 K.
fn is_mistyped_option(operand: Str) -> Bool {
  operand.starts_with("--")
    and Env.args().first_where(arg => arg == operand or arg == "--") is some(first)
    and first != "--"
}

// Watts in any row are reported ahead of all else. Otherwise it's the first row's mistake.
pub fn read_sheet_rows(list: GelList, texts: [Text]) -> List<sheet.Row> {
  var rows = List<sheet.Row>(), mistakes = List<Failure>()
  for text in texts {
    row = read_sheet_row(list, text) catch mistake {
      if mistake.problem is :watts { fail mistake }
      mistakes.push(mistake)
      continue
    }

    rows.push(row)
  }

  if mistakes.first() is some(first) { fail first }
  rows
}

fn read_sheet_row(list: GelList, text: Str) -> sheet.Row {
  cells = cells_of_row(text)
    else fail bad_input("\"{text}\" isn't a lamp and its gels, such as \"3200,Full CTB\"")
  kelvin = read_lamp_temperature(cells[0], part_of: text)
  gels = find_gels(list, cells[1..])
  lamp = InRange.of(kelvin) else fail out_of_range("the lamp of {figures.kelvin(kelvin)}")
  sheet.Row.of(lamp, gels) else fail result_out_of_range(lamp, gels)
}

// A row is one line of CSV, so that a name with a comma can be quoted as it is in the gel list.
fn cells_of_row(text: Str) -> List<Text>? {
  [cells] = (csv.rows(text, ',') catch _ { return none }) else return none
  cells
}

pub fn read_light_amount(text: Str) -> light.Amount {
  light.read_amount(text)
    else fail bad_input("\"{text}\" isn't an amount of light, such as 5000lm, 800lux or 75fc")
}

pub fn read_throw(distance: Str, beam: light.Degrees?) -> light.Throw {
  meters = light.read_meters(distance)
    else fail bad_input("\"{distance}\" isn't a distance above 0, such as 3m or 10ft")
  light.Throw { meters, beam: beam else 360 }
}
