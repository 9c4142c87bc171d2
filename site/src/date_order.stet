// Finds whether the browser's own language puts the month before the day.
import browser
import locale

// `locale` goes by the page's language, which is English whatever the browser's is. So it's only
// asked if the browser's tag isn't a language, as en-US@posix isn't.
pub fn is_month_first() -> Bool {
  in_numbers = field_order("numeric") else return locale.is_month_first()

  // A language that begins with the year, as Swedish does, shows its order when it names the month.
  order = if in_numbers.first() == "year" {
    field_order("long") else in_numbers
  } else {
    in_numbers
  }

  order.first_where(field => field != "year") == "month"
}

fn field_order(month: Str) -> List<Text>? {
  language = navigator.language
  format = DateTimeFormat(language, year: "numeric", month: month, day: "numeric") catch _ {
    return none
  }

  format.format_to_parts(0).map(part => part.type).filter(it => it is "year" | "month" | "day")
}
