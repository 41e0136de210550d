// An outlook is a way that the night might go other than as forecast. A form shows the message that
// follows each `where`.
import ./sky { Weather }

pub type OutlookName = Text
  where not it.is_blank() and it.char_count() <= 40, "Enter a name of up to 40 characters."

// In percent. The forecast always keeps some.
pub type Chance = Int where 1 <= it <= 99, "Enter a whole percent from 1 to 99."

pub data Outlook { key id: Text, name: OutlookName, chance: Chance, weather: Weather }

// The parts of an outlook that an instructor types.
pub data OutlookDetails { name: OutlookName, chance: Chance }

pub fn Outlook.new(id: Str, details: OutlookDetails, weather: Weather) -> Outlook {
  Outlook { id, name: details.name, chance: details.chance, weather }
}

pub fn Outlook.details(self) -> OutlookDetails { OutlookDetails { name: @name, chance: @chance } }

// The screens call a night's other skies by these, so no outlook may have one.
pub const reserved_names: List<Text> = ["Forecast", "Actual sky"]
