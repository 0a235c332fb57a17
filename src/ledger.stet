// Keeps count of the frames that each speaker owes. Frames don't say when they were spoken, so this
// is how the relay tells what a stall has held back from what's being said now.
must only panic explicitly

import ./clients { ClientId }
import ./hold_ups { TickKind, Time }
import ./stall { Stall }

// What's to be done with a frame. It's discarded if it was said on hold or before a resume, and
// muted if it was said before a dump.
pub type Verdict = discard | mute | pass

data Account {
  paid_until: Size,      // the last tick for which the speaker owes nothing
  stall: Stall? = none,  // none until the tick that their last frame was for has run
  to_discard: Size = 0,  // how many of their next frames were said off air
  to_mute: Size = 0,     // how many of them were said before a dump
}

// Even a speaker who is on time sees one tick pass between two frames.
fn Account.owed(self, time: Time) -> Size {
  ticks = time.ticks_due - @paid_until
  if ticks > 1 { ticks } else { 0 }
}

// A speaker has an account from each frame until the next is over 3 s late.
pub type Ledger { accounts: Map<ClientId, Account> = Map() }

pub fn Ledger.new() -> Ledger { Ledger {} }

pub fn Ledger.note_frame(edit self, speaker: ClientId, time: Time) -> Verdict {
  claim (result is :discard) == (old @to_discard(speaker) > 0)
  claim result is :discard or (result is :mute) == (old @to_mute(speaker) > 0)
  claim @has_counted_frame(old self, speaker)

  before = @accounts.get(speaker) else Account { paid_until: time.ticks_due }
  @accounts[speaker] = Account {
    paid_until: time.paid_by_frame(before.paid_until),
    to_discard: max(before.to_discard - 1, 0),
    to_mute: max(before.to_mute - 1, 0),
  }

  if before.to_discard > 0 { :discard } else if before.to_mute > 0 { :mute } else { :pass }
}

pub fn Ledger.note_tick(edit self, kind: TickKind) {
  claim @has_counted_tick(old self, kind)

  if not kind.counts_toward_stall { return }
  @accounts.retain((_, account) => account.stall?.is_waited_for() else true)
  for _, edit account in @accounts {
    account.stall = if account.stall is some(timed) { timed.after_missed_tick() } else { Stall() }
  }
}

// Nobody is to hear the frames that the speaker owes now.
pub fn Ledger.discard_owed(edit self, speaker: ClientId?, time: Time) {
  edit account = @accounts.get(speaker else return) else return
  account.to_discard = max(account.to_discard, account.owed(time))
  account.to_mute = 0
}

pub fn Ledger.mute_owed(edit self, speaker: ClientId?, time: Time) {
  edit account = @accounts.get(speaker else return) else return
  account.to_mute = max(account.to_mute, account.owed(time))
}

pub fn Ledger.awaits_frames_to_mute(self, speaker: ClientId?) -> Bool {
  speaker is some(id) and @accounts.get(id) is some(account) and account.to_mute > 0
}

// The ticks since the speaker's last frame, if that's more than one.
pub spec fn Ledger.owed_by(self, speaker: ClientId?, time: Time) -> Int {
  account = @account_of(speaker) else return 0
  ticks = time.ticks_due - account.paid_until
  if ticks >= 2 { ticks } else { 0 }
}

pub spec fn Ledger.to_discard(self, speaker: ClientId?) -> Int {
  @account_of(speaker)?.to_discard else 0
}

pub spec fn Ledger.to_mute(self, speaker: ClientId?) -> Int { @account_of(speaker)?.to_mute else 0 }

spec fn Ledger.account_of(self, speaker: ClientId?) -> Account? { @accounts.get(try speaker) }

// The frame is one of those to be discarded or muted, if any were, and nobody else's count changes.
pub spec fn Ledger.has_counted_frame(self, before: Ledger, speaker: ClientId) -> Bool {
  @to_discard(speaker) == max(before.to_discard(speaker) - 1, 0)
    and @to_mute(speaker) == max(before.to_mute(speaker) - 1, 0)
    and (@account_of(speaker) is some(account) and account.stall is none)
    and every other: ClientId {
      other == speaker or @account_of(other) == before.account_of(other)
    }
}

// A tick lets a speaker off only once they're over 3 s late, not counting hold-ups.
pub spec fn Ledger.has_counted_tick(self, before: Ledger, kind: TickKind) -> Bool {
  every id: ClientId {
    match before.account_of(id) {
      some(account) if kind is :held_up => @account_of(id) == account
      some(account) if account.is_within_wait() => {
        @account_of(id) is some(after) and after.is_one_tick_after(account)
      }
      else => @account_of(id) is none
    }
  }
}

spec fn Account.is_within_wait(self) -> Bool { (@stall?.missed_ticks else 0) < 150 }

spec fn Account.is_one_tick_after(self, before: Account) -> Bool {
  self == Account { ..before, stall: @stall }
    and @stall is some(timed)
    and timed.missed_ticks
      == if before.stall is some(earlier) { earlier.missed_ticks + 1 } else { 0 }
}

pub spec fn Ledger.outlasts_tick(self, speaker: ClientId?, kind: TickKind) -> Bool {
  @account_of(speaker) is some(account) and (kind is :held_up or account.is_within_wait())
}

pub spec fn Ledger.will_await_frames_to_mute(self, speaker: ClientId?, kind: TickKind) -> Bool {
  @to_mute(speaker) > 0 and @outlasts_tick(speaker, kind)
}

// Everyone owes what they did, and no fewer of their frames are to be discarded. More are only if
// they're owed.
pub spec fn Ledger.keeps_debts_of(self, before: Ledger, time: Time) -> Bool {
  every id: ClientId {
    @owed_by(id, time) == before.owed_by(id, time)
      and before.to_discard(id) <= @to_discard(id) <= max(before.to_discard(id), @owed_by(id, time))
  }
}

// All that the speaker owes will be discarded.
pub spec fn Ledger.discards_owed(self, speaker: ClientId?, time: Time) -> Bool {
  @to_discard(speaker) >= @owed_by(speaker, time)
}

// All that the speaker owes will be muted, and no more than that, unless it was to be already.
pub spec fn Ledger.has_muted_owed(self, before: Ledger, speaker: ClientId?, time: Time) -> Bool {
  @to_mute(speaker) == max(before.to_mute(speaker), before.owed_by(speaker, time))
}
