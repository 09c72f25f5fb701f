// Fields that say what they allow. They read their own text, since one that's given a number turns
// an entry down with no more than "This isn't valid".
import browser
import icons { Icon }
import unicode
import widgets/toasts
import ../rules/design { Centiamps, max_centiamps }

// `unit` is written as it follows a number, with any space.
pub view NumberField(
  label: Str,
  number: Int,
  range: (Int, Int),
  unit: Str,
  wraps: Bool = false,
  on.accept: Int,
  ...input,
) {
  // Returns the number that the field should now show.
  fn enter(text: Str, step: Int = 0) -> Int {
    (least, most) = range
    taken = match in_plain_digits(text).to_int()?.checked_add(step) {
      some(typed) if least <= typed <= most => typed
      some(typed) if wraps => typed.floor_mod(most + 1)
      else => {
        refuse(label, "a whole number from {least} to {most}{unit}")
        return number
      }
    }

    on.accept(taken)
    taken
  }

  fn press(event: KeyEvent) {
    step = match event.key {
      "ArrowUp" => 1
      "ArrowDown" => -1
      else => return
    }

    field = browser.event_of(event.handle)?.target?.as<HTMLInputElement>() else return
    event.prevent_default()
    typed = field.value
    stepped = enter(if typed.is_blank() { "0" } else { typed }, step: step)
    field.value = "{stepped}"

    // The browser has to hear that the typing is over, or it would miss a return to the old number.
    if typed != "{number}" {
      field.blur()
      field.focus()
    }
  }

  // This isn't type="number", which drops the keys that it doesn't like, and so reads 22,5 as 225.
  // A phone's keypad for digits may have no minus sign.
  <label class="stepped">
    {label}
    <input
      role="spinbutton"
      aria-valuenow={number}
      inputmode={if range.0 < 0 or wraps { "text" } else { "numeric" }}
      autocomplete="off"
      value="{number}"
      on.change={_ = enter(value)}
      on.keydown={press(event)}
      ...
    />
    <span class="steppers" aria-hidden="true">
      <span role="presentation" on.click={_ = enter("{number}", step: 1)}>
        <Icon name={icons.chevron_up}/>
      </span>
      <span role="presentation" on.click={_ = enter("{number}", step: -1)}>
        <Icon name={icons.chevron_down}/>
      </span>
    </span>
  </label>
}

type Amps = Decimal(2)

pub view AmpsField(label: Str, current: Centiamps, on.accept: Centiamps) {
  fn enter(text: Str) {
    typed = read_amps(text) else {
      refuse(label, "a number from 0 to {Amps.units(max_centiamps)} A, with up to two decimals")
      return
    }

    on.accept(typed)
  }

  <label>
    {label}<input inputmode="decimal" value="{Amps.units(current)}" on.change={enter(value)}/>
  </label>
}

// An entry may have the digits of the mechanic's own language.
fn in_plain_digits(text: Str) -> Text {
  var plain = ""
  for char in text.trim().chars {
    if unicode.digit_value(char) is some(digit) {
      plain.add("{digit}")
    } else {
      plain.push_char(char)
    }
  }

  plain
}

// Amps may have that language's decimal mark too.
fn read_amps(text: Str) -> Centiamps? {
  plain = in_plain_digits(text).replace(",", ".").replace("٫", ".")

  // This keeps 1,000 from reading as 1 A.
  if plain.cut('.').1 is some(decimals) and decimals.size > 2 { return none }
  Centiamps.of((try Amps.read(plain)).units)
}

fn refuse(label: Str, allowed: Str) { toasts.show("{label}: Enter {allowed}.", kind: :error) }
