// Reads what the cook says about her own oven, as in "The oven takes 20 minutes to heat."
import ./kitchen { Allowance, OvenTimes }
import ./sentences { Span }

// `spans` has the sentences that were read.
pub data OwnOven { times: OvenTimes = OvenTimes {}, spans: List<Span> = [] }

// Returns false for any other number or wording. The words are taken as they're written, since
// `words.split` would drop the sign of "-5".
pub fn OwnOven.read(edit self, text: Str, sentence: Span) -> Bool {
  written = sentence.of(text).lower_ascii()
  all = written.trim_suffix(".").words().list()
  ["the", "oven", "takes", digits, "minutes" | "minute", "to", task] = all else return false
  number = digits.parse_digits(10) else return false
  minutes = Allowance.of(number) else return false
  match task {
    "heat" => @times.heat = minutes
    "change" => @times.change = minutes
    else => return false
  }

  @spans.push(sentence)
  true
}
