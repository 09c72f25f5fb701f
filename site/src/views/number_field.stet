// Fields that say what they allow. They read their own text, since one that's given a number turns
// an entry down with no more than "This isn't valid".
import unicode
import widgets/toasts
import ../rules/design { Centiamps }

// `unit` is written as it follows a number, with any space.
pub view NumberField(
  label: Str,
  number: Int,
  range: (Int, Int),
  unit: Str,
  wraps: Bool = false,
  on.accept: Int,
  ...input,
) {
  fn enter(text: Str) {
    (least, most) = range
    match text.to_int() {
      some(typed) if least <= typed <= most => on.accept(typed)
      some(typed) if wraps => on.accept(typed.floor_mod(most + 1))
      else => refuse(label, "a whole number from {least} to {most}{unit}")
    }
  }

  <label>
    {label}<input type="number" step="any" value="{number}" on.change={enter(value)} .../>
  </label>
}

type Amps = Decimal(2)

pub view AmpsField(label: Str, current: Centiamps, on.accept: Centiamps) {
  fn enter(text: Str) {
    typed = read_amps(text) else {
      refuse(label, "a number from 0 to 99.99 A, with up to two decimals")
      return
    }

    on.accept(typed)
  }

  <label>
    {label}<input inputmode="decimal" value="{Amps.units(current)}" on.change={enter(value)}/>
  </label>
}

// The entry may have the digits and the decimal mark of the mechanic's own language.
fn read_amps(text: Str) -> Centiamps? {
  var plain = ""
  for char in text.trim().replace(",", ".").replace("٫", ".").chars {
    if unicode.digit_value(char) is some(digit) {
      plain.add("{digit}")
    } else {
      plain.push_char(char)
    }
  }

  // This keeps 1,000 from reading as 1 A.
  if plain.cut('.').1 is some(decimals) and decimals.size > 2 { return none }
  Centiamps.of((try Amps.read(plain)).units)
}

fn refuse(label: Str, allowed: Str) { toasts.show("{label}: Enter {allowed}.", kind: :error) }
