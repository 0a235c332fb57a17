// Keeps count of the frames that each speaker owes. Frames don't say when they were spoken, so this
// is how the relay tells what a stall has held back from what's being said now.
must only panic explicitly

import ./clients { ClientId }
import ./microphone { max_stall }

// When a frame was said. It's `off_air` if that was on hold or before a resume.
pub type Said = off_air | before_dump | now

data Account {
  paid_until: Size,   // the last tick for which the speaker owes nothing
  stall: Size = 0,    // the ticks since their last frame, apart from hold-ups
  off_air: Size = 0,  // how many of their next frames were said off air
  dumped: Size = 0,   // how many of them were said before a dump
}

// Even a speaker who is on time sees one tick pass between two frames.
fn Account.owed(self, now: Size) -> Size {
  if now - @paid_until > 1 { now - @paid_until } else { 0 }
}

// A speaker has an account from each frame until the next is over 3 s late. `now` is how many ticks
// have fallen due, which after a hold-up is more than have run.
pub type Ledger { accounts: Map<ClientId, Account> = Map(), now: Size = 0, ticks_run: Size = 0 }

pub fn Ledger.new() -> Ledger { Ledger {} }

pub fn Ledger.note_time(edit self, ticks_due: Size) { @now = max(@now, ticks_due) }

pub fn Ledger.note_frame(edit self, speaker: ClientId) -> Said {
  before = @accounts.get(speaker) else Account { paid_until: @now }

  // A frame that's read after a hold-up may have arrived at its start, with the rest still unread.
  is_behind = @now - @ticks_run > 1
  @accounts[speaker] = Account {
    paid_until: if is_behind { min(before.paid_until + 1, @now) } else { @now },
    off_air: max(before.off_air - 1, 0),
    dumped: max(before.dumped - 1, 0),
  }

  if before.off_air > 0 { :off_air } else if before.dumped > 0 { :before_dump } else { :now }
}

pub fn Ledger.note_tick(edit self, was_held_up: Bool) {
  @ticks_run += 1
  @note_time(@ticks_run)
  if was_held_up { return }
  @accounts.retain((_, account) => account.stall <= max_stall)
  for _, edit account in @accounts { account.stall += 1 }
}

// Nobody is to hear the frames that the speaker owes now.
pub fn Ledger.discard_owed(edit self, speaker: ClientId?) {
  edit account = @accounts.get(speaker else return) else return
  account.off_air = max(account.off_air, account.owed(@now))
  account.dumped = 0
}

pub fn Ledger.dump_owed(edit self, speaker: ClientId?) {
  edit account = @accounts.get(speaker else return) else return
  account.dumped = max(account.dumped, account.owed(@now))
}

pub fn Ledger.awaits_dumped(self, speaker: ClientId?) -> Bool {
  speaker is some(id) and @accounts.get(id) is some(account) and account.dumped > 0
}
