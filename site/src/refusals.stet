// Rewording the server's refusals, where the page knows better.
import calls { CallError }
import locale
import time

// A post that's over its author's allowance is refused with a message that ends in a time in UTC.
pub fn in_local_time(refusal: CallError) -> CallError {
  if refusal.code != "over_allowance" { return refusal }
  (words, written) = refusal.message.cut_last(' ')
  next = time.parse(written else "") else panic("that refusal ends with a time")
  CallError { ..refusal, message: "{words} {locale.date_time(next)}." }
}
