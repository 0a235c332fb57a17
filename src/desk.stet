// What a producer can ask for, and what producers are told.
import ./clients { ClientId }
import ./delay_line { Delay, Removal, HeldPhrase }
import ./phrase_log { PhraseNumber }

pub type CallerName = Text where 1 <= it.size <= 32 and it.bytes.all(byte => byte is '!'..='~')

pub type NewsSeconds = Int where 0 <= it <= 24 * 60 * 60

pub type DumpSeconds = Int where 1 <= it <= 60

pub type Command =
  | put_on_air(ClientId)
  | line_up(ClientId)
  | cancel_line_up
  | drop(ClientId)
  | list_held
  | cut(PhraseNumber)
  | dump
  | dump_last(DumpSeconds)
  | resume
  | schedule_news(NewsSeconds)
  | cancel_news
  | status

pub type Refusal =
  | bad_command
  | no_such_caller
  | no_such_phrase
  | caller_on_air
  | no_margin
  | not_muted
  | too_soon

// The times are in ticks.
pub data Status { delay: Size, full_delay: Delay, is_muted: Bool, to_news: Size? }

// Every command is answered by `ok` or `refused`, after any notices that it causes.
pub type Notice =
  | ok
  | refused(Refusal)
  | waiting(id: ClientId, name: CallerName)
  | lined_up(id: ClientId, name: CallerName)
  | line_up_canceled
  | on_air(id: ClientId, name: CallerName)
  | gone(ClientId)
  | held(HeldPhrase)
  | cut(number: PhraseNumber, removal: Removal)
  | dumped(Removal)
  | margin_lost
  | margin_restored
  | news_started
  | status(Status)
